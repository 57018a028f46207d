.flower { display: block; width: 100%; max-width: 32rem; margin-inline: auto; overflow: visible }
path { transition: transform 0.5s, fill-opacity 0.5s; vector-effect: non-scaling-stroke }

.petal { fill: var(--tint); fill-opacity: 0.9 }
.is-fading .petal { fill-opacity: 0.45 }
.even { fill: transparent; stroke: color-mix(in oklch, var(--tint), var(--foreground) 30%); stroke-dasharray: 4 3 }
.is-lost .even { stroke: var(--muted-foreground); stroke-dasharray: 1 5; opacity: 0.6 }
.heart { fill: #e9c75a; stroke: var(--card); stroke-width: 2 }

text { fill: var(--foreground); font-size: 10px; text-anchor: middle; dominant-baseline: middle }
.leftward { text-anchor: end }
.rightward { text-anchor: start }
.is-lost text { fill: var(--muted-foreground); text-decoration: line-through }

@media (prefers-reduced-motion: reduce) {
  path { transition: none }
}
