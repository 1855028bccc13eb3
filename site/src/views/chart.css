.chart {
  display: block;
  width: 100%;
  border: 1px solid var(--rule);
  border-radius: 0.5rem;
  background: radial-gradient(#d9d2bb 0.7px, transparent 1px) center / 12px 12px #fffdf5;
  fill: var(--ink);
}

.ring { fill: none; stroke: #b9b49c; stroke-width: 0.35; stroke-dasharray: 1.4 1.4; }

text {
  fill: var(--pencil);
  stroke: #fffdf5;
  stroke-width: 1.5;
  paint-order: stroke;
  font-size: var(--chart-text, 5px);
  text-anchor: middle;
}

.unknown { fill: #c9c1a6; font: italic 30px var(--font-heading); }
.sketch { stroke-linecap: round; stroke-linejoin: round; --line: 0.8px; }
.sketch.marked { --line: 1.5px; }
.sketch polyline { fill: none; stroke-width: var(--line); }
.sketch .ink { stroke: var(--ink); stroke-width: calc(var(--line) + 0.7px); }
.sketch circle { stroke: var(--ink); stroke-width: 0.45; }
.sketch path { stroke: var(--ink); stroke-width: 0.9; }
