.scouting {
  display: block;
  width: 100%;
  border-radius: 0.6rem;
  user-select: none;
  /* A finger swings the aim sideways, and can still scroll the lost box. */
  touch-action: pan-y;
}

.laid * { vector-effect: non-scaling-stroke; }
.laid .edge { stroke: var(--forest); stroke-width: 4.5px; }
.laid .path { stroke-width: 2.5px; }
.laid circle { stroke: var(--forest); stroke-width: 1px; }
