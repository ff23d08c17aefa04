.gap { stroke: #1d1007; stroke-width: 6 }
.hole { fill: #2f6db0; stroke: #cdeeff; stroke-width: 2; stroke-linejoin: round }
.patch rect { fill: #f5d9a0; stroke: #5c3a1a; stroke-width: 1.5 }
.patch path { stroke: #33200f; stroke-width: 4; stroke-linecap: round }
.puddle { fill: #33546b; fill-opacity: 0.8; stroke: #9fd8f2; stroke-opacity: 0.45 }
.drop, .thrown, .spray circle { fill: #cdeeff }
.spray ellipse { fill: none; stroke: #cdeeff; stroke-width: 1.5 }
