.sign {
  position: absolute;
  top: 1rem;
  left: 1rem;
  padding: 0.7rem 1rem;
  border-radius: 0.9rem;
  background: var(--glass);
  color: var(--paper);
  pointer-events: none;
}

h2 { display: flex; align-items: center; gap: 0.55rem; margin: 0; font-size: 1.25rem; }

.numeral {
  display: grid;
  place-items: center;
  width: 1.5em;
  height: 1.5em;
  border-radius: 50%;
  background: var(--gold);
  color: var(--forest);
  font-family: var(--font-sans);
}

dl { display: flex; gap: 1.2rem; margin: 0.5rem 0 0; }
dt { color: var(--moss); font-size: 0.72rem; }
dd { margin: 0; font-size: 1.15rem; font-weight: 700; line-height: 1.2; }

.caption {
  position: absolute;
  inset: auto 13rem 0.75rem;
  display: grid;
  justify-items: center;
  pointer-events: none;
}

.caption p, .caption button {
  margin: 0;
  padding: 0.4rem 1rem;
  border: 0;
  border-radius: 1.1rem;
  background: var(--glass);
  color: var(--paper);
  text-align: center;
}

.caption p:empty { padding: 0; }
.caption button { pointer-events: auto; }
.caption .back { margin-top: 0.4rem; background: var(--paper); color: var(--ink); font-weight: 600; }

@media (max-width: 56rem) {
  .sign { top: 0.5rem; left: 0.5rem; padding: 0.5rem 0.7rem; }
  h2, dd { font-size: 1rem; }
  dl { gap: 0.8rem; margin-top: 0.25rem; }
  .caption { inset-inline: 0.5rem; font-size: 0.82rem; }
}
