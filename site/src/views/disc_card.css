.disc-card {
  --chart-text: 7px;
  display: grid;
  align-content: start;
  justify-items: center;
  gap: 0.35rem;
  width: 100%;
  font-size: 0.82rem;
  font-weight: 400;
  line-height: 1.3;
  text-align: center;
}

b { font: 700 0.95rem var(--font-heading); }
i { min-height: 2lh; color: var(--pencil); }

@media (max-width: 36rem) {
  .disc-card { --face: 2.4rem; --chart-text: 9px; font-size: 0.72rem; }
  b { min-height: 2lh; font-size: 0.8rem; }
  i { display: none; }
}
