.controls {
  grid-area: controls;
  display: grid;
  grid-template-columns: 1.2fr 1fr 1fr auto;
  align-items: center;
  gap: 0.5rem 1.75rem;
  padding: 0.9rem 1.5rem;
  background: var(--forest);
  color: var(--paper);
}

.dial { display: grid; grid-template-columns: auto 1fr; gap: 0.2rem; }
.dial span { color: var(--moss); }
.dial b { text-align: right; white-space: nowrap; }
.dial input { grid-column: span 2; width: 100%; min-width: 0; accent-color: var(--gold); --primary-text: var(--gold); }

button {
  height: 3rem;
  padding: 0 2.2rem;
  border: 0;
  border-radius: 1.5rem;
  background: var(--gold);
  color: var(--forest);
  font-size: 1.1rem;
  font-weight: 700;
}

button:hover:enabled { filter: brightness(1.08); }

@media (max-width: 36rem) {
  .controls { grid-template-columns: 1fr 1fr; column-gap: 1.25rem; padding: 0.7rem 1rem; }
}
