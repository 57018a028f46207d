.seasons { display: grid; grid-template-columns: repeat(auto-fill, minmax(min(21rem, 100%), 1fr)); gap: 1rem; align-items: start }

.trend {
  display: block;
  padding: 0.15rem 0.5rem;
  border-radius: 0.25rem;
  text-align: end;
  background: linear-gradient(to right, var(--tint) var(--share), var(--muted) var(--share));
}
