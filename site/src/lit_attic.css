.lit { position: relative; border-radius: 0 0 10px 10px; background: linear-gradient(#0d1322, #1b2740 70%, #111829); color: #efe4d0 }

/* On a wide screen it's no taller than the ceiling, so the score stays in view below it. */
svg { display: block; width: 100%; max-height: min(406px, 60dvh) }
.clock { position: absolute; top: 0.6rem; left: 0.8rem; margin: 0; font-size: clamp(1rem, 3.5vw, 1.6rem) }
