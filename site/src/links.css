footer {
  grid-area: links;
  display: flex;
  align-items: start;
  justify-content: center;
  gap: 0.4rem;
}

button { border-color: transparent; background: none; }
small { color: var(--gold); }
