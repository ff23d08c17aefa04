.morning {
  --water: #23658c;
  --spill: #a8401f;
  grid-row: 1 / -1;
  display: grid;
  grid-template-columns: minmax(0, 1160px);
  place-content: start center;
  gap: 1.2rem;
  padding: 0 1rem 1rem;
  background: #f1e7d0;
  color: #3a2a16;
  animation: dawn 2s ease-out;
}
.dawning { pointer-events: none }
.verdict { display: grid; grid-template-columns: 1fr 1fr auto; gap: 1rem 2rem; align-items: center }
h1 { margin: 0; font-size: 2rem; font-style: italic; line-height: 1.15; outline: none }
p { margin: 0 }
.name { display: flex; flex-wrap: wrap; gap: 0 0.6rem; font-size: 0.9rem; color: #6b5335 }
.name strong { padding-inline: 0.5rem; border-radius: 5px; background: #23658c; color: #fff }
.target { font-weight: 700 }
.unsaved { color: var(--spill) }
.next { position: relative; display: grid; grid-template-columns: 1fr 1fr; gap: 0.4rem }
button { width: 100%; height: 2.3rem }
button:not(.primary) { border: 1px solid #cdb98f; background: #fbf5e6; color: inherit }
.primary { grid-column: 1 / -1; height: 2.8rem }

/* It's in the gap below the buttons, so that it moves nothing. */
.next small { position: absolute; top: 100%; right: 0; font-size: 0.8rem; color: #6b5335 }
label { grid-column: 1 / -1; font-weight: 400 }
input { width: 100%; max-width: none }

@media (width < 900px) {
  .verdict { grid-template-columns: 1fr }
}
@keyframes dawn { from { opacity: 0 } }
