.ledger { display: grid; grid-template-columns: repeat(5, 1fr); gap: 0; margin: 0; text-align: center }
div { position: relative; display: flex; flex-direction: column-reverse; justify-content: start }
dt { font-size: 0.8rem; font-weight: 400; color: var(--muted-foreground); white-space: nowrap }
dd { margin: 0; font-size: 1.45rem; line-height: 1.2; font-variant-numeric: tabular-nums lining-nums; color: var(--water) }
div:first-child dd { color: inherit }
div:last-child dd { color: var(--spill) }

/* The figures read as a sum. */
div + div::before { content: "+"; position: absolute; top: 0.15rem; left: 0; translate: -50%; color: var(--muted-foreground) }
div:nth-child(2)::before { content: "=" }

/* controls.css says when it's cramped, which the morning's ledger never is. */
@container cramped (width) {
  dt { height: 2lh; font-size: 0.7rem; line-height: 1.1; white-space: normal }
  dd { font-size: 0.95rem }
  div + div::before { top: 0; font-size: 0.95rem }
}
