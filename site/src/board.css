.board {
  position: relative;
  isolation: isolate;
  aspect-ratio: 1;
  outline: none;
  touch-action: none;
  user-select: none;
  -webkit-user-select: none;
  -webkit-tap-highlight-color: transparent;
}

.carrying { cursor: grabbing; }

.grid {
  stroke: rgb(190 230 225 / 0.075);
  stroke-width: 0.025px;
}

.landing {
  fill: rgb(255 255 255 / 0.1);
  stroke: rgb(255 255 255 / 0.4);
  stroke-width: 0.03px;
}
