section { display: grid; gap: 0.35rem; font-size: 0.85rem }
svg { width: 100%; overflow: visible }
rect { fill: var(--tint) }
text { font-size: 10px; dominant-baseline: central }
.name { fill: var(--ink); font-weight: 700 }
.cutoff { fill: var(--muted-foreground); text-anchor: end }
.step { stroke: var(--paper) }
.guide { stroke: var(--primary-text); stroke-dasharray: 2 3 }
polyline { fill: none; stroke: var(--foreground); stroke-width: 1.75; stroke-linejoin: round }
circle { fill: var(--primary-text); stroke: var(--paper); stroke-width: 2 }

/* The thumb's center runs from one edge of the plot to the other. */
input { justify-self: center; width: calc(100% * 260 / 320 + 1rem); margin: 0 }
