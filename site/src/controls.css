.controls { display: grid; grid-template-columns: 1.35fr minmax(22rem, 1fr); gap: 0.8rem 2rem; align-items: center }
p { grid-column: 1 / -1; margin: 0; max-width: none; font-size: 1.15rem; font-style: italic; line-height: 1.3; text-align: center; color: var(--candle) }
.errands { display: grid; grid-template-columns: 1.45fr 1fr 1fr; gap: 0.5rem }
button { width: 100%; min-width: 0; height: 3.1rem; padding: 0 0.4rem; border: 1px solid #4a3a26; background: #1c160f; line-height: 1.15; white-space: normal; touch-action: manipulation }

@media (width < 720px) {
  .controls { grid-template-columns: 1fr }
  p { min-height: 2.6em; font-size: 1rem; align-content: center }
}
@media (width < 1000px), (hover: none) {
  kbd { display: none }
}
@media (height < 520px) {
  .controls { row-gap: 0.3rem }
  p { font-size: 1rem }
}
