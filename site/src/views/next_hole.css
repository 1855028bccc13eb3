.next-hole {
  display: grid;
  align-content: start;
  gap: 0.5rem;
  padding: 0.7rem;
  border-radius: 0.9rem;
  background: var(--forest);
  color: var(--paper);
}

h3 { margin: 0; font-size: 1.05rem; }
p { margin: 0; color: var(--moss); }

ul { min-height: 2lh; margin: 0; padding: 0; font-size: 0.85rem; list-style: none; }
li { display: flex; align-items: center; gap: 0.45rem; margin: 0; }
.swatch { width: 1.1rem; height: 0.3rem; border-radius: 1rem; }
