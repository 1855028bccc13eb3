.map {
  position: absolute;
  right: 1rem;
  bottom: 1rem;
  width: min(11rem, 24vh);
  border-radius: 0.9rem;
  box-shadow: 0 0 0 3px var(--glass), 0 4px 14px #0005;
}

.track, .tracing { vector-effect: non-scaling-stroke; }
.track { stroke-width: 2px; }
.tracing { stroke-width: 3px; stroke-dasharray: 0 5; }

@media (max-width: 56rem) {
  .map { inset: 0.6rem 0.6rem auto auto; width: min(6.4rem, 24vh); }
}
