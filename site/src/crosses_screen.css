.proposals { display: grid; grid-template-columns: repeat(auto-fill, minmax(min(21rem, 100%), 1fr)); gap: 1rem }
.proposal { --gap: 0.6rem; display: flex; flex-direction: column }
.proposal > footer { margin-top: auto; padding-top: 0.4rem }
