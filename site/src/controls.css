.controls { display: grid; grid-template: 1fr / 1.35fr minmax(22rem, 1fr); gap: 0.8rem 2rem; align-items: center; align-self: stretch }
p { grid-column: 1 / -1; margin: 0; max-width: none; font-size: 1.15rem; font-style: italic; line-height: 1.3; text-align: center; color: var(--candle) }
.waiting, .errands { grid-column: 1 }

/* This row is as high when it's empty as when it's full, so the buttons never move. */
.waiting { display: flex; align-items: center; gap: 0.5rem; min-width: 0; height: 1.4rem; margin-block: -0.45rem; font-size: 0.85rem; line-height: 1.25rem; white-space: nowrap }
.waiting span { color: var(--muted-foreground); font-variant-numeric: tabular-nums lining-nums }
ol { display: flex; gap: 0.25rem; margin: 0; padding: 0; list-style: none; overflow-x: auto; scrollbar-width: none }
li { margin: 0; padding: 0 0.4rem; border-radius: 5px; background: #f0b35b26; color: var(--candle) }

/* It's at the far end, so it stays put as the row shortens, and it takes a tap from just above. */
.waiting button { position: relative; flex: none; height: 1.5rem; min-height: 0; margin-left: auto; padding: 0 0.4rem; font-size: inherit }
.waiting button::before { content: ""; position: absolute; inset: -1rem -0.5rem -0.2rem }

/* On a narrow screen, the ledger goes under the buttons. */
@media (width < 720px) {
  .controls { grid-template-columns: 1fr }
  p { min-height: 2.6em; font-size: 1rem; align-content: center }
}

/* On a short screen, the rows close up. */
@media (height < 520px) {
  .controls { row-gap: 0.3rem }
  p { font-size: 1rem }
  .waiting { margin-block: -0.15rem }

  /* A small phone held sideways is narrow too, but has no room for another row. So the ledger stays
     beside the buttons, and each has a smaller form of its own for a container that's `cramped`. */
  @media (520px <= width < 720px) {
    .controls { container: cramped / inline-size; grid-template-columns: minmax(0, 1fr) 14rem; column-gap: 0.5rem }
    p { min-height: 2lh; font-size: 0.9rem; line-height: 1.15 }
  }
}
