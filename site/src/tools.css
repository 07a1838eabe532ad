/* The buttons lie in rows of three, four and four, or on a phone, of six and five. */
.tools {
  grid-area: tools;
  display: flex;
  flex-wrap: wrap;
  gap: 0.4rem;
}

button {
  flex: 1 0 30%;
  min-width: 0;
  min-height: 2.75rem;
  padding: 0.3rem 0;
  white-space: nowrap;
  touch-action: manipulation;
}

button:nth-child(n + 4) {
  flex-basis: 22%;
  flex-direction: column;
  gap: 0.15rem;
  font-size: 0.8rem;
}

p {
  flex-basis: 100%;
  margin: 0;
  color: var(--faint);
  font-size: 0.72rem;
  line-height: 1.25;
  text-align: center;
  text-wrap: balance;
}

button[aria-pressed="true"] {
  background: var(--glass);
  color: var(--night);
}

@media (max-width: 52rem) {
  .tools { gap: 0.3rem; }

  button, button:nth-child(n + 4) {
    flex-basis: 14.5%;
    flex-direction: column;
    gap: 0.15rem;
    font-size: 0.68rem;
  }

  button:nth-child(n + 7) { flex-basis: 18%; padding: 0.2rem 0; }
  button :global(svg) { width: 1.15rem; height: 1.15rem; }
}
