.result {
  position: absolute;
  bottom: 1rem;
  left: 50%;
  display: grid;
  justify-items: center;
  gap: 0.4rem;
  width: min(20rem, 90%);
  padding: 0.9rem 1.2rem 1.1rem;
  border-radius: 1rem;
  background: var(--paper);
  box-shadow: 0 0.5rem 2rem #0005;
  text-align: center;
  translate: -50%;
}

.result h2 { margin: 0; font-size: 1.8rem; font-style: italic; }
.result p { margin: 0; }

/* This scrolls, and not the dialog, so that the button that trades is in sight and covers nothing. */
.contents { min-height: 0; overflow-y: auto; }
.contents > p { margin: 0 0 0.8rem; }
.sides { display: grid; grid-template-columns: 1fr 1fr 0.62fr; gap: 0.7rem; }
fieldset { display: grid; grid-template-rows: auto 1fr; gap: 0; min-width: 0; margin: 0; padding: 0.7rem; border: 0; border-radius: 0.9rem; }
legend { float: left; width: 100%; margin: 0; padding: 0 0.2rem 0.6rem; font-weight: 700; }
.given { background: #2f5142; }
.given legend { color: var(--paper); }
.taken { background: repeating-linear-gradient(#cfa670 0 3.2rem, #b88d58 3.2rem 3.35rem); }
.cards { display: grid; grid-template-columns: repeat(3, minmax(0, 1fr)); gap: 0.55rem; }

.pocket {
  display: grid;
  grid-template-rows: 1fr auto;
  border-radius: 0.6rem;
  background: var(--paper);
  transition: translate 0.15s;
}

label { position: relative; display: block; padding: 0.7rem 0.5rem 0.5rem; cursor: pointer; }
.pocket button { margin: 0 0.5rem 0.5rem; background: #dbe8c8; color: var(--forest); font-weight: 700; }
.pocket button:hover:enabled { background: #c9dcb0; }
.pocket:hover { translate: 0 -2px; }
.pocket:has(:checked) { background: #fff0b8; box-shadow: 0 0 0 3px var(--gold); }
input { position: absolute; top: 0.45rem; left: 0.45rem; }

footer { flex-wrap: nowrap; margin-top: 0; }
.tries { margin: 0 auto 0 0; align-self: center; font-weight: 700; white-space: nowrap; }
footer button { flex: 0 1 auto; height: auto; min-height: 2.5rem; padding-block: 0.3rem; line-height: 1.2; white-space: normal; }

@media (max-width: 75rem) {
  .sides { grid-template-columns: 1fr 0.62fr; }
  .sides > :global(.next-hole) { grid-area: 1 / 2 / span 2; align-self: start; position: sticky; top: 0; }
}

@media (max-width: 50rem) {
  .sides { grid-template-columns: minmax(0, 1fr); }
  .sides > :global(.next-hole) { grid-area: auto; position: static; }
}

@media (max-width: 36rem) {
  .cards { grid-template-columns: minmax(0, 1fr); }
  fieldset { padding: 0.5rem; }
  label { padding-top: 0.5rem; }
  input { inset: 1rem 0.8rem auto auto; }
  .pocket button { min-height: 2.4rem; }
}

/* A phone on its side has no room to keep the title and the button in sight. */
@media (max-height: 30rem) {
  .contents { flex: none; }
}

@media (prefers-reduced-motion: no-preference) {
  .result { animation: rise 0.35s ease-out; }
}

@keyframes rise { from { opacity: 0; transform: translateY(1.5rem); } }
