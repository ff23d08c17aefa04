.slipper { fill: #b5443a }
.slipper.back { fill: #8a322b }
.stripes { fill: none; stroke: #7f9bb5; stroke-width: 2; opacity: 0.6 }
.sleeve { fill: none; stroke: #e3d2b0; stroke-width: 11; stroke-linecap: round }
.flame { transform-origin: 1px -21px }

@media (prefers-reduced-motion: no-preference) {
  .flame { animation: flicker 0.9s ease-in-out infinite alternate }
  .walking .body { animation: bob 130ms ease-in-out infinite alternate }
  .walking .slipper { animation: stride 130ms ease-in-out infinite alternate }
  .walking .slipper.back { animation-direction: alternate-reverse }
}

@keyframes flicker {
  0% { transform: scale(1, 0.92) rotate(-4deg) }
  40% { transform: scale(0.94, 1.1) rotate(3deg) }
  100% { transform: scale(1.04, 1) rotate(-1deg) }
}
@keyframes bob { to { transform: translateY(-3px) rotate(1.5deg) } }
@keyframes stride { from { transform: translateX(-9px) } to { transform: translateX(7px) } }
