.controls { display: grid; grid-template: 1fr / 1.35fr minmax(22rem, 1fr); gap: 0.8rem 2rem; align-items: center; align-self: stretch }
p { grid-column: 1 / -1; margin: 0; max-width: none; font-size: 1.15rem; font-style: italic; line-height: 1.3; text-align: center; color: var(--candle) }
.errands { grid-column: 1; display: grid; grid-template-columns: 1.75fr 1fr 1fr 1.25fr; gap: 0.5rem }
button { padding: 0 0.4rem; border: 1px solid #4a3a26; background: #1c160f; line-height: 1.15; touch-action: manipulation }
.errands button { width: 100%; min-width: 0; height: 3.1rem; white-space: normal }

/* This row is as high when it's empty as when it's full, so the buttons never move. */
.waiting { grid-column: 1; display: flex; align-items: center; gap: 0.5rem; min-width: 0; height: 1.4rem; margin-block: -0.45rem; font-size: 0.85rem; line-height: 1.25rem; white-space: nowrap }
.waiting span { color: var(--muted-foreground); font-variant-numeric: tabular-nums lining-nums }
ol { display: flex; gap: 0.25rem; margin: 0; padding: 0; list-style: none; overflow-x: auto; scrollbar-width: none }
li { margin: 0; padding: 0 0.4rem; border-radius: 5px; background: #f0b35b26; color: var(--candle) }

/* It's at the far end, so it stays put as the row shortens, and it takes a tap from just above. */
.waiting button { position: relative; flex: none; height: 1.5rem; min-height: 0; margin-left: auto; font-size: inherit }
.waiting button::before { content: ""; position: absolute; inset: -1rem -0.5rem -0.2rem }

@media (width < 720px) {
  .controls { grid-template-columns: 1fr }
  p { min-height: 2.6em; font-size: 1rem; align-content: center }
}
/* Four buttons share the row, and the longest of their labels has to fit on two lines. */
@media (width < 480px), (720px <= width < 860px) {
  .errands { gap: 0.3rem }
  .errands button { padding: 0 0.2rem; font-size: 0.95rem }
}
@media (width < 1000px), (hover: none) {
  kbd { display: none }
}
@media (height < 520px) {
  .controls { row-gap: 0.3rem }
  p { font-size: 1rem }
  .waiting { margin-block: -0.15rem }
}
/* A small phone held sideways has no height to spare, so the ledger stays beside the buttons. */
@media (height < 520px) and (520px <= width < 720px) {
  .controls { grid-template-columns: minmax(0, 1fr) 14rem; column-gap: 0.5rem }
  p { min-height: 2lh; font-size: 0.9rem; line-height: 1.15 }
  .errands { gap: 0.3rem }
  .errands button { height: 2.75rem; padding: 0 0.2rem; font-size: 0.9rem }
  .controls :global(dt) { height: 2lh; font-size: 0.7rem; line-height: 1.1; white-space: normal }
  .controls :global(dd), .controls :global(.ledger div::before) { top: 0; font-size: 0.95rem }
}
