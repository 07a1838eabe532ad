.popup {
  width: var(--popup-width, 38rem);
  max-width: calc(100vw - 1rem);
  border: 1px solid var(--line);
  background: #0e1c20;
  color: var(--cream);
}

.popup::backdrop { background: rgb(3 8 10 / 0.75); }

header {
  position: sticky;
  top: -1.5rem;
  z-index: 1;
  margin-top: -0.6rem;
  padding-block: 0.6rem 0.3rem;
  background: inherit;
  display: flex;
  align-items: center;
  justify-content: space-between;
}

h2 { margin: 0; font-size: 1.8rem; }
