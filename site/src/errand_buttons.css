div { display: grid; grid-template-columns: 1.75fr 1fr 1fr 1.25fr; gap: 0.5rem }
button { width: 100%; min-width: 0; height: 3.1rem; padding: 0 0.4rem; white-space: normal }

@media (width < 1000px), (hover: none) {
  kbd { display: none }
}

/* Four buttons share the row, and the longest of their labels has to fit on two lines. */
@media (width < 480px), (720px <= width < 860px) {
  div { gap: 0.3rem }
  button { padding: 0 0.2rem; font-size: 0.95rem }
}

/* controls.css says when it's cramped. */
@container cramped (width) {
  div { gap: 0.3rem }
  button { height: 2.75rem; padding: 0 0.2rem; font-size: 0.9rem }
}
