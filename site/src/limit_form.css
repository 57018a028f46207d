.limit-form { --gap: 0.4rem; min-width: 8.5rem; font: var(--font-size) var(--font-sans); letter-spacing: normal; white-space: normal }
.limit-form input { flex: none; width: 4.25rem; min-height: 1.9rem; padding-block: 0.1rem }
