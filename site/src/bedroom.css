svg { display: block; width: 100%; border-radius: 0 0 10px 10px; box-shadow: 0 1px 12px #6b4a1f30 }
.sunlight { fill: #fffdf2 }
.stain path { fill: #b9802f; fill-opacity: 0.2; stroke: #8a5519; stroke-opacity: 0.45; stroke-width: 1.6; vector-effect: non-scaling-stroke }
.stain-count { fill: #4a2c0c; font-size: 19px; font-style: italic; text-anchor: middle; dominant-baseline: central }
.cornice { fill: none; stroke: #f1e7cf; stroke-width: 14 }
.cornice.shade { stroke: #93a890 }
.brass { fill: none; stroke: #b98b3c; stroke-width: 6; stroke-linecap: round }

@media (width < 660px) {
  .stain-count { font-size: 38px }
}
@media (prefers-reduced-motion: no-preference) {
  .stain path { animation: spread 3.5s ease-out }
}
@keyframes spread { from { scale: 0.2; opacity: 0 } }
