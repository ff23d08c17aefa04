.seam { fill: none; stroke: #33200f; stroke-width: 2 }
.grain { fill: none; stroke: #33200f; stroke-width: 1.2; stroke-opacity: 0.4 }
.rafter { fill: none; stroke: #a97844; stroke-width: 22; stroke-linejoin: round }
.rafter.shadow { stroke: #1d1007; stroke-opacity: 0.5 }
.masonry { fill: #10141f; stroke: #2b3750; stroke-width: 1.5 }
.slates { fill: none; stroke: #161d2d; stroke-width: 20; stroke-linejoin: round; stroke-linecap: square }
.slates.wet { stroke: #566d96 }
.slates.joints { stroke: #2b3750; stroke-dasharray: 2 24; stroke-linecap: butt }
.streaks { stroke: #7d9cc9; stroke-width: 1.5; stroke-linecap: round; opacity: 0.6 }
.window-frame { fill: none; stroke: #1c140e; stroke-width: 7 }
