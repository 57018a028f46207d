.welcome { display: grid; justify-items: center; gap: 0.5rem; padding-block: 1.5rem; text-align: center }
.welcome > * { margin: 0 }
.welcome > div { width: 15rem; pointer-events: none }
