.map {
  position: absolute;
  right: 1rem;
  bottom: 1rem;
  width: min(11rem, 24vh);
  border-radius: 0.9rem;
  background: #3c6a3c;
  box-shadow: 0 0 0 3px var(--glass), 0 4px 14px #0005;
  cursor: crosshair;
}

.scouting {
  display: block;
  width: 100%;
  border-radius: 0.6rem;
  background: #3c6a3c;
  cursor: crosshair;
  user-select: none;
  /* A finger swings the aim sideways, and can still scroll the lost box. */
  touch-action: pan-y;
}

.laid * { vector-effect: non-scaling-stroke; }
.laid .edge { stroke: var(--forest); stroke-width: 4.5px; }
.laid .path { stroke-width: 2.5px; }
.laid circle { stroke: var(--forest); stroke-width: 1px; }

polyline { fill: none; stroke-linecap: round; stroke-linejoin: round; }
.fairway { stroke: #79a955; }
.water { fill: #62b0d4; }
.tree { fill: #1e4732c8; }
.track, .aim, .tracing, .basket, .lie { stroke-width: 2px; vector-effect: non-scaling-stroke; }
.aim { stroke: #fffd; stroke-width: 1.2px; }
.tracing { stroke-width: 3px; stroke-dasharray: 0 5; }
.basket { fill: var(--gold); stroke: var(--forest); }
.lie { fill: #d14f38; stroke: white; }

@media (max-width: 56rem) {
  .map { inset: 0.6rem 0.6rem auto auto; width: min(6.4rem, 24vh); }
}
