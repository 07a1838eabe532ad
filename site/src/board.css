.board {
  position: relative;
  isolation: isolate;
  aspect-ratio: 1;
}

.grid {
  stroke: rgb(190 230 225 / 0.075);
  stroke-width: 0.025px;
}

.piece { filter: drop-shadow(0 2px 2px rgb(0 0 0 / 0.35)); }
