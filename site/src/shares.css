.strip { display: inline-flex; gap: 1px; width: 100%; min-width: 7rem; height: 0.6rem; border-radius: 1rem; overflow: hidden }
.strip > span { min-width: 2px; background: var(--tint) }

.founder, .unknown-label { display: inline-flex; align-items: center; gap: 0.4em; color: inherit; font-weight: 500; text-decoration: none }
.founder:hover { text-decoration: underline }
.founder::before, .unknown-label::before { content: ""; flex: none; width: 0.75em; height: 0.75em; border-radius: 70% 0; background: var(--tint) }
.unknown-label::before { border-radius: 50% }

.share-list { display: flex; flex-wrap: wrap; gap: 0.1rem 0.9rem }
