@import "stet/look";

@palette { color: #3d6b45; gray: warm }

:root {
  --font-heading: "Iowan Old Style", "Palatino Linotype", Palatino, Charter, Georgia, serif;
  --caution: light-dark(#b45309, #fbbf24);
}

.brand { font-family: var(--font-heading) }
.note { white-space: pre-line; overflow-wrap: anywhere }
.short-form { width: 100%; max-width: 40rem; margin-inline: auto }
.parent-fields { --column-width: 12rem; --gap: 1rem }
.parent-fields input { width: 100% }
.list > li { align-items: center }
.list .strip { flex: none; width: 35% }
.list small { white-space: normal }
.stats { padding-bottom: 0.75rem }
.account-link { --gap: 0.5rem; color: inherit; text-decoration: none }

/* An element that stands for a founder sets --hue, and then draws in --tint. */
.tinted { --tint: oklch(68% 0.135 var(--hue)); print-color-adjust: exact }

/* The unknown share is gray, which no founder is. */
.unknown { --tint: oklch(68% 0 0); print-color-adjust: exact }

.sign-in { width: 100%; max-width: 24rem; margin-inline: auto }
.signed-out { visibility: hidden }
.sign-in-again { width: 26rem; border: 0; background: none; box-shadow: none }
.sign-in-again[open] { display: grid; gap: 1rem }
.sign-in-again > .row { order: -1 }
.sign-in-again::backdrop { background: var(--background) }
fieldset[name=code] { display: contents }
