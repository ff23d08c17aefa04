main { position: relative; display: grid; grid-template: minmax(200px, 1fr) auto / minmax(0, 1fr); min-height: 100dvh; background: var(--night); color: #efe4d0; outline: none }
header { position: absolute; inset: 0 0 auto; display: flex; align-items: center; gap: 0.25rem; padding: 0.7rem 1rem }
[role="timer"] { margin: 0 auto 0 0; font-size: 1.6rem; font-variant-numeric: tabular-nums; white-space: nowrap }
footer { display: grid; align-items: center; min-height: 10rem; padding: 0.8rem max(1rem, 50% - 580px); border-top: 1px solid #2b3750 }
