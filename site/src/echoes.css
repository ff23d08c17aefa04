path, circle, ellipse { fill: none; stroke: var(--voice); stroke-width: 2; stroke-linecap: round; vector-effect: non-scaling-stroke }
.head { fill: var(--voice) }
