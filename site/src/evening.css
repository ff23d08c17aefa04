.evening { display: grid; grid-template-columns: 1fr 1.2fr auto; gap: 1rem 2rem; align-items: center }
h1 { margin: 0 0 0.3rem; font-size: 2.3rem; font-style: italic; line-height: 1.1; color: var(--candle) }
p { margin: 0; line-height: 1.35 }
.damaged { grid-column: 1 / -1; padding: 0.5rem 0.8rem; max-width: none; border-radius: 8px; background: #f5806f1f; color: var(--spill) }
small { color: var(--muted-foreground); font-size: 0.875rem; font-weight: 400 }
.choice { display: grid; gap: 0.5rem }
.nights { display: grid; grid-template-columns: repeat(3, 1fr); gap: 0.5rem }
.nights button { display: flex; flex-direction: column; gap: 0.2rem; height: auto; padding: 0.8rem 0.4rem; white-space: normal; border: 1px solid #2b3750; background: none }
.nights button[aria-pressed="true"] { border-color: var(--candle); background: #f0b35b1f; color: var(--candle) }
form { display: flex; flex-direction: row; align-items: center; gap: 0.8rem; max-width: none }
label { display: flex; flex: none; align-items: center; gap: 0.5rem; margin: 0; font-weight: 400 }
input { width: 5.4rem; font-variant-numeric: tabular-nums lining-nums }

/* There's room for two lines, so that a mistake moves no button. */
form small { min-height: 2lh; margin: 0; align-content: center; line-height: 1.2 }
.target { font-size: 1.1rem; color: var(--candle) }
form .danger { color: var(--spill) }
.begin { display: grid; grid-template-columns: 1fr 1fr; gap: 0.4rem; text-align: center }
.begin button { width: 100% }
.begin .primary, .begin small { grid-column: 1 / -1 }
.begin .primary { height: 3rem; font-size: 1.1rem }

@media (width < 820px) {
  .evening { grid-template-columns: 1fr }
}
