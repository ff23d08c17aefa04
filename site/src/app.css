main { position: relative; display: grid; grid-template: minmax(200px, 1fr) auto / minmax(0, 1fr); min-height: 100dvh; background: var(--night); color: #efe4d0; outline: none }
footer { display: grid; align-items: center; min-height: 10rem; padding: 0.8rem max(1rem, 50% - 580px); border-top: 1px solid #2b3750 }

@media (height < 520px) {
  /* The attic gives way, so that the night needs no scrolling. */
  .night { grid-template-rows: minmax(100px, 1fr) auto }
  footer { min-height: 0; padding-block: 0.4rem }
}
