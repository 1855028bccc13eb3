.disc-card {
  --chart-text: 10px;
  display: grid;
  align-content: start;
  justify-items: center;
  gap: 0.35rem;
  width: 100%;
  font-size: 0.82rem;
  font-weight: 400;
  line-height: 1.3;
  text-align: center;
}

b { font: 700 0.95rem var(--font-heading); }
i { min-height: 2lh; color: var(--pencil); }

@media (max-width: 36rem) {
  .disc-card { --face: 2.4rem; font-size: 0.85rem; }
  i { display: none; }

  .spread { grid-template: auto auto 1fr / 1.15fr 1fr; justify-items: start; column-gap: 0.7rem; text-align: left; }
  .spread :global(.chart) { grid-area: 1 / 1 / span 3; }
}
