.stage {
  position: relative;
  container-type: size;
  overflow: clip;
  background:
    radial-gradient(40% 26% at 14% 10%, #2c3a5688, transparent),
    radial-gradient(46% 30% at 86% 18%, #33436288, transparent),
    linear-gradient(#0d1322, #1b2740 70%, #111829);
}

/* During the night, the attic keeps clear of all that's drawn along the top. */
.stage { --headroom: 0px }
:global(.night) .stage { --headroom: var(--bar-height) }

/* It stays under the bar, or else its high rafters fit between the bar's ends. Those are within 350
   of the picture's middle. */
.attic {
  --under-bar: calc((100cqh - var(--headroom)) * 1200 / 680);
  --between-ends: calc((50cqw - var(--bar-end)) * 1200 / 350);
  --width: min(100cqw, 100cqh * 1200 / 680, max(var(--under-bar), var(--between-ends)));
  position: absolute;
  bottom: 0;
  left: calc(50cqw - var(--width) / 2);
  width: var(--width);
  max-width: none;
  cursor: pointer;
  touch-action: manipulation;
  user-select: none;
  -webkit-tap-highlight-color: transparent;
}

.overview { display: none; position: absolute; top: var(--bar-height); width: 100%; background: #06070cc0 }

/* A narrow screen shows part of the attic, and follows the candle. */
@container (aspect-ratio < 1.2) {
  .overview { display: block }
  .attic {
    --width: min(220cqw, var(--under-bar));
    --spare: calc(100cqw - var(--width));
    left: clamp(min(var(--spare), var(--spare) / 2), 50cqw - var(--candle-at) * var(--width), 0px);
  }
  .attic:has(+ .overview) { --headroom: calc(var(--bar-height) + 100cqw * 190 / 1200) }
}

.rain { position: absolute; inset: -240px -20% 0; background: url(./rain.svg); transform: skewX(-10deg); opacity: 0.5 }
.rain.far { background-size: 120px; opacity: 0.3 }

@media (prefers-reduced-motion: no-preference) {
  .rain { animation: rain 0.4s linear infinite }
  .rain.far { animation-duration: 0.75s }
}

@keyframes rain { to { transform: skewX(-10deg) translateY(240px) } }

.lightning { position: absolute; inset: 0; background: #b9cff5 }
.destination { fill: none; stroke: var(--candle); stroke-width: 2; stroke-dasharray: 4 5; opacity: 0.7 }

@media (prefers-reduced-motion: reduce) {
  .lightning { display: none }
}
