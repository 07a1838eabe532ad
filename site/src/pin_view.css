.reach, .heads {
  position: absolute;
  inset: 0;
  pointer-events: none;
}

.reach { z-index: -1; }
.heads { z-index: 2; }

.reach path { stroke-width: 1px; pointer-events: stroke; cursor: grab; }

.heads g { outline: none; }

.target { fill: none; pointer-events: all; cursor: grab; }

.head { fill: var(--pinned); stroke: var(--night); stroke-width: 0.06px; }
.selected .head { stroke: var(--cream); stroke-width: 0.12px; }
