/* The picture's measurements are in its own units, and scene.stet passes them in from layout.stet. */
.stage {
  position: relative;
  container-type: size;
  overflow: clip;
  background:
    radial-gradient(40% 26% at 14% 10%, #2c3a5688, transparent),
    radial-gradient(46% 30% at 86% 18%, #33436288, transparent),
    linear-gradient(#0d1322, #1b2740 70%, #111829);
}

/* During the night, the attic keeps clear of the top bar. */
:global(.night) .stage { --headroom: var(--bar-height) }

/* --width is as much as fits if it stays under the bar, or else if its high rafters go between the
   bar's ends. */
.attic {
  --aspect: calc(var(--picture-width) / var(--picture-height));
  --free-height: calc(100cqh - var(--headroom, 0px));
  --under-bar: calc(var(--free-height) * var(--aspect));
  --between-ends: calc((50cqw - var(--bar-end)) * var(--picture-width) / var(--high-rafters-reach));
  --width: min(100cqw, 100cqh * var(--aspect), max(var(--under-bar), var(--between-ends)));
  position: absolute;
  bottom: 0;
  left: calc(50cqw - var(--width) / 2);
  width: var(--width);
  max-width: none;
  cursor: pointer;
  touch-action: manipulation;
  user-select: none;
  -webkit-tap-highlight-color: transparent;
}

.overview { display: none; position: absolute; top: var(--bar-height); width: 100%; background: #06070cc0 }

/* A narrow screen shows part of the attic, and follows the candle. It stays under the bar, and under
   the strip of sounds if that's on. */
@container (aspect-ratio < 1.2) {
  .overview { display: block }
  .attic {
    --width: min(220cqw, (var(--free-height) - var(--strip-room, 0px)) * var(--aspect));
    --spare: calc(100cqw - var(--width));
    left: clamp(min(var(--spare), var(--spare) / 2), 50cqw - var(--candle-at) * var(--width), 0px);
  }
  .attic:has(+ .overview) { --strip-room: calc(100cqw * var(--strip-height) / var(--picture-width)) }
}

.rain { position: absolute; inset: -240px -20% 0; background: url(./rain.svg); transform: skewX(-10deg); opacity: 0.5 }
.rain.far { background-size: 120px; opacity: 0.3 }

@media (prefers-reduced-motion: no-preference) {
  .rain { animation: rain 0.4s linear infinite }
  .rain.far { animation-duration: 0.75s }
}

@keyframes rain { to { transform: skewX(-10deg) translateY(240px) } }

.lightning { position: absolute; inset: 0; background: #b9cff5 }
.destination { fill: none; stroke: var(--candle); stroke-width: 2; stroke-dasharray: 4 5; opacity: 0.7 }

@media (prefers-reduced-motion: reduce) {
  .lightning { display: none }
}
