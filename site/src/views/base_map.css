svg { background: #3c6a3c; cursor: crosshair; }
svg :global(polyline) { fill: none; stroke-linecap: round; stroke-linejoin: round; }
.fairway { stroke: #79a955; }
.water { fill: #62b0d4; }
.tree { fill: #1e4732c8; }
.aim, .basket, .lie { stroke-width: 2px; vector-effect: non-scaling-stroke; }
.aim { stroke: #fffd; stroke-width: 1.2px; }
.basket { fill: var(--gold); stroke: var(--forest); }
.lie { fill: #d14f38; stroke: white; }
