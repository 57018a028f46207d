.bars { display: grid; grid-template-columns: fit-content(11rem) minmax(3rem, 1fr) auto auto; column-gap: 0.75rem; margin: 0; padding: 0 }
li { display: grid; grid-column: 1 / -1; grid-template-columns: subgrid; align-items: center; min-height: 2.25rem; margin: 0 }

.track { position: relative; align-self: stretch }
.track > span { position: absolute; inset-inline-start: 0; transition: width 0.5s }
.track::before, .fill { top: calc(50% - 0.5rem); height: 1rem; border-radius: 0 0.5rem 0.5rem 0 }
.track::before { content: ""; position: absolute; width: 100%; background: var(--muted) }
.fill { background: var(--tint) }
.is-fading .fill { opacity: 0.6; min-width: 2px }
.was { top: calc(50% + 0.6rem); height: 3px; background: var(--muted-foreground) }
.even { height: 100%; border-inline-end: 1px dashed var(--foreground) }

.share { font-weight: 600; text-align: end; white-space: nowrap }
.share small { font-weight: 400 }
.standing { justify-self: start }
.is-lost { color: var(--muted-foreground) }

@media (max-width: 42rem) {
  .share small { display: block; line-height: 1 }
  li:has(.was) { min-height: 2.4rem }
}

@media (prefers-reduced-motion: reduce) {
  .track > span { transition: none }
}
