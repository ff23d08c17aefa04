.cup { --wall: #fbeef0; --trim: #e58fae; --inside: #b99aa0 }
.jar { --wall: #a9e6cdb0; --trim: #c9f2e1; --inside: #2f4a4066 }
.pot { --wall: #e58a47; --trim: #f2b36b; --inside: #7a3a1b }
.crock { --wall: #e0cb8f; --trim: #b99757; --inside: #75603a }
.pail { --wall: #b4c2d1; --trim: #8797aa; --inside: #4d5866 }
.trim { fill: none; stroke: var(--trim); stroke-width: 4; stroke-linecap: round; stroke-linejoin: round }
.wall { fill: var(--inside); stroke: var(--wall); stroke-width: 7; stroke-linejoin: round; paint-order: stroke }
.water { fill: #3f9fd8 }
.surface { stroke: #dff5ff; stroke-width: 2 }
.glint { stroke: #fff; stroke-width: 5; opacity: 0.16 }
