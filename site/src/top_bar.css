header { position: absolute; inset: 0 0 auto; display: flex; align-items: center; justify-content: end; gap: 0.2rem; height: var(--bar-height); padding: 0 1rem; pointer-events: none }
.clock { margin: 0 auto 0 0; font-size: 1.6rem; white-space: nowrap; pointer-events: auto }
button { padding-inline: 0.55rem; font-size: 0.9rem; color: #b9c6df; pointer-events: auto }
button[aria-pressed="true"] { background: #f0b35b26; color: var(--candle) }

@media (width < 1000px) {
  span { display: none }
}
