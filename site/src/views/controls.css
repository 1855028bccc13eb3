.controls {
  grid-area: controls;
  display: grid;
  grid-template-columns: 1.2fr 1fr 1fr auto;
  align-items: center;
  gap: 0.5rem 1.75rem;
  padding: 0.9rem 1.5rem;
  background: var(--forest);
  color: var(--paper);
}

button {
  height: 3rem;
  padding: 0 2.2rem;
  border: 0;
  border-radius: 1.5rem;
  background: var(--gold);
  color: var(--forest);
  font-size: 1.1rem;
  font-weight: 700;
}

button:hover:enabled { filter: brightness(1.08); }

@media (max-width: 36rem) {
  .controls { grid-template-columns: 1fr 1fr; column-gap: 1.25rem; padding: 0.7rem 1rem; }
}
