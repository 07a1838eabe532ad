.tools {
  grid-area: tools;
  display: grid;
  grid-template-columns: repeat(12, minmax(0, 1fr));
  gap: 0.4rem;
}

button {
  grid-column: span 4;
  min-height: 2.75rem;
  padding: 0.3rem 0;
  white-space: nowrap;
  touch-action: manipulation;
}

button.aid {
  grid-column: span 3;
  flex-direction: column;
  gap: 0.15rem;
  font-size: 0.8rem;
}

p {
  grid-column: 1 / -1;
  margin: 0;
  color: var(--faint);
  font-size: 0.72rem;
  line-height: 1.25;
  text-align: center;
  text-wrap: balance;
}

button[aria-pressed="true"] {
  background: var(--glass);
  color: var(--night);
}

@media (max-width: 52rem) {
  .tools { gap: 0.3rem; }

  button {
    grid-column: span 2;
    flex-direction: column;
    gap: 0.15rem;
    font-size: 0.68rem;
  }

  button.aid { padding: 0.2rem 0; font-size: 0.75rem; }
  button :global(svg) { width: 1.15rem; height: 1.15rem; }
}
