.examples {
  display: grid;
  grid-template-columns: repeat(3, 1fr);
  gap: 0.6rem;
}

figure { margin: 0; }

figure :global(svg) {
  width: 100%;
  border-radius: 0.6rem;
  background: #1a3237;
}

figcaption { color: var(--cream); font-size: 0.82rem; text-align: center; }

.advice {
  display: grid;
  grid-template-columns: max-content 1fr;
  gap: 0.4rem 1rem;
}

dt { font-size: inherit; color: var(--gold); }
dd { margin: 0; }

.keys {
  display: grid;
  grid-template-columns: repeat(auto-fill, minmax(10rem, 1fr));
  gap: 0 1.5rem;
  font-size: 0.82rem;
}
