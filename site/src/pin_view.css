.reach, .heads {
  position: absolute;
  inset: 0;
  pointer-events: none;
}

.reach { z-index: -1; }
.heads { z-index: 2; }

.reach path { stroke-width: 1px; pointer-events: stroke; cursor: grab; }

.heads g { outline: none; }

circle {
  fill: var(--pinned);
  stroke: var(--night);
  stroke-width: 0.06px;
  pointer-events: auto;
  cursor: grab;
}

.selected circle { stroke: var(--cream); stroke-width: 0.12px; }
