.past { width: 36rem }
h2 { outline: none }
.past :global(th), .past :global(td) { height: auto; padding: 0.45rem 0.6rem }
.past :global(td:first-child) { white-space: normal }
.link { height: auto; min-height: 0; font-size: inherit; text-align: start; text-decoration: underline #f0b35b80; text-underline-offset: 3px; white-space: normal }
.driest { font-size: 0.85em; padding-inline: 0.4rem; border-radius: 5px; background: #f0b35b26; color: var(--candle) }

@media (width < 520px) {
  .past { padding-inline: 0.7rem }
  .past :global(th), .past :global(td) { padding-inline: 0.25rem; font-size: 0.85rem }
}
