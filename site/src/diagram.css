svg { width: 91px; height: 72px }
rect { fill: var(--finger) }

.line { stroke: #7d6f5f; stroke-width: 1 }
.nut { stroke: var(--cream); stroke-width: 2.5; stroke-linecap: round }
.mark { fill: none; stroke: #c9b9a1; stroke-width: 1.2 }
.first-fret { fill: var(--cream); font-size: 10px; text-anchor: end; dominant-baseline: central }
