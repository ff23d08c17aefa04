.last-word { position: fixed; inset: auto 0 0; max-width: none; margin: 0; padding: 0.8rem 1rem; background: var(--night); color: var(--candle); font-style: italic; text-align: center }
