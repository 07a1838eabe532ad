.overlay {
  position: absolute;
  inset: 0;
  z-index: 2;
  pointer-events: none;
}

/* A square's x and y are its cell's middle. */
.square { transform: translate(-0.41px, -0.41px); }

.wanted {
  fill: rgb(214 244 255 / 0.07);
  stroke: rgb(214 244 255 / 0.6);
  stroke-width: 0.035px;
  stroke-dasharray: 0.11 0.084;
}

.mirror-line {
  stroke: var(--glass);
  stroke-width: 0.055px;
}

.glow {
  stroke: rgb(110 205 255 / 0.22);
  stroke-width: 0.24px;
}

.pinned .mirror-line { stroke: var(--pinned); stroke-width: 0.09px; }
.pinned .glow { stroke: rgb(11 22 25 / 0.55); stroke-width: 0.17px; }
