.kin { display: inline-flex; flex-wrap: wrap; align-items: center; gap: 0.1rem 0.4rem; white-space: normal }
.kin small { color: var(--muted-foreground) }
.agreed-by { display: block }
