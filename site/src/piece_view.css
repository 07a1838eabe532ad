.piece {
  position: absolute;
  inset: 0;
  pointer-events: none;
  filter: drop-shadow(0 2px 2px rgb(0 0 0 / 0.35));
}

.selected {
  --rim: var(--cream);
  z-index: 1;
}

/* Am I warm? lights up the pieces that it's about. */
.meant { filter: drop-shadow(0 0 2px var(--cream)) drop-shadow(0 0 7px var(--cream)); }
.not-meant { opacity: 0.35; }

.lifted {
  z-index: 3;
  filter: drop-shadow(0 10px 9px rgb(0 0 0 / 0.45));
}

.handle {
  outline: none;
  cursor: grab;
  pointer-events: auto;
  transition: transform 140ms ease-out;
}

.lifted .handle { transition: none; }

.turner { transition: transform 190ms ease-out; }
