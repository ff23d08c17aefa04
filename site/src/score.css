.score { padding: 0.8rem 1.1rem 0.5rem; border-radius: 10px; background: #121a2c; color: #efe4d0 }
header { display: flex; flex-wrap: wrap; align-items: center; gap: 0.5rem 1rem; margin-bottom: 0.6rem }
h2 { margin: 0 auto 0 0; font-size: 1.15rem; font-style: italic }
button { min-width: 8rem; border: 1px solid #41527a; background: #1f2b47 }
button[aria-pressed="true"] { border-color: var(--candle); background: #f0b35b26; color: var(--candle) }
ul { display: flex; flex-wrap: wrap; gap: 0 0.9rem; margin: 0; padding: 0; list-style: none; font-size: 0.875rem }
li { margin: 0 }
li::before { content: "● "; color: var(--voice) }

.paper { position: relative }
.paper:has(:focus-visible) { outline: 2px solid var(--candle); outline-offset: 3px }
svg { display: block; width: 100%; height: 180px }
path { stroke: var(--voice); vector-effect: non-scaling-stroke }
.hour { stroke: #2b3750 }
.notes { stroke-width: 4; stroke-linecap: round }
.needle { position: absolute; inset-block: 0; border-left: 2px solid var(--candle) }
.hours { position: relative; height: 1lh; font-size: 0.8rem; color: #93a2c0 }
.hours span { position: absolute; translate: -50%; white-space: nowrap }

/* The ends are tucked in only part of the way, or on a phone they would meet their neighbors. */
.hours span:first-child { translate: -30% }
.hours span:last-child { translate: -70% }

/* The slider lies unseen over the notes, and the needle stands in for its thumb. */
input { position: absolute; inset: 0 -8px; width: calc(100% + 16px); max-width: none; height: 100%; margin: 0; opacity: 0; cursor: pointer }

@media (width < 660px) {
  .notes { stroke-width: 2.5 }
}
