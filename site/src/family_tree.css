.tree { --twig: 1rem; --line: 1px solid var(--input); overflow-x: auto }
.branch { position: relative; display: flex; align-items: center }

.forebear {
  display: grid;
  flex: none;
  gap: 0.15rem;
  width: 8.75rem;
  margin-block: 0.25rem;
  padding: 0.4rem 0.6rem 0.6rem;
  border: 1px solid var(--border);
  border-radius: var(--radius);
  background: var(--card);
  color: inherit;
  line-height: 1.25;
  text-decoration: none;
  overflow-wrap: anywhere;
}
a.forebear:hover { background: var(--muted) }
.forebear.repeated { border-color: var(--caution) }
.forebear.nobody { border-style: dashed; color: var(--muted-foreground) }

/* Each parent draws its half of the bracket that joins the two to their offspring. */
.parents { position: relative; display: grid; grid-auto-rows: 1fr; padding-inline-start: var(--twig) }
.parents > .branch { padding-inline-start: var(--twig) }
.parents::before, .parents > .branch::before { content: ""; position: absolute; inset-inline-start: 0; width: var(--twig) }
.parents::before { top: 50%; border-top: var(--line) }
.parents > .branch::before { height: 50%; border-inline-start: var(--line) }
.parents > .branch:first-child::before { top: 50%; border-top: var(--line); border-start-start-radius: 0.5rem }
.parents > .branch:last-child::before { top: 0; border-bottom: var(--line); border-end-start-radius: 0.5rem }

/* A phone has no room for four columns, so there the parents are indented under their offspring. */
@media (max-width: 42rem) {
  .branch, .parents { display: block }
  .forebear { width: auto }
  .parents > .branch { border-inline-start: var(--line) }
  .parents::before, .parents > .branch::before { content: none }
}
