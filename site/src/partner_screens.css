.choices { display: grid; grid-template-columns: repeat(auto-fill, minmax(14rem, 1fr)); gap: 1rem }
.choice { --gap: 0.5rem; color: inherit; text-decoration: none }
.choice:hover { border-color: var(--primary) }
