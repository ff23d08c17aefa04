path, circle, ellipse { fill: none; stroke: var(--voice); stroke-width: 2; stroke-linecap: round }
.head { fill: var(--voice) }
