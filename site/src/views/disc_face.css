.face {
  display: grid;
  flex: none;
  place-items: center;
  width: var(--face, 3.4rem);
  aspect-ratio: 1;
  border-radius: 50%;
  background-image:
    radial-gradient(closest-side, transparent 70%, #0002 73%, #fff5 78%, transparent 86%, #0003),
    linear-gradient(140deg, #fff5, transparent 55%);
  box-shadow: 0 2px 3px #0004;
  color: #20242cd0;
}

.face :global(svg) { width: 46%; height: auto; rotate: -12deg; }
