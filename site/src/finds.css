.finds { grid-area: finds; }

h3 {
  margin: 0 0 0.6rem;
  color: var(--faint);
  font: 0.75rem var(--font-sans);
  letter-spacing: 0.1em;
  text-align: center;
  text-transform: uppercase;
}

ul {
  display: flex;
  justify-content: center;
  gap: 0.4rem;
  margin: 0;
  padding: 0;
  list-style: none;
}

li { width: calc((100% - 0.8rem) / 3); margin: 0; }

.frame {
  position: relative;
  display: grid;
  grid-template: minmax(0, 1fr) 2rem / minmax(0, 1fr);
  place-items: center;
  width: 100%;
  height: 8.75rem;
  border: 1px solid var(--line);
  border-radius: 0.6rem;
  padding: 0.3rem 0 0;
  gap: 0;
  background: radial-gradient(circle at 50% 42%, #26444a, #112226 75%);
  color: var(--cream);
  font: italic 0.85rem/1.1 var(--font-heading);
  white-space: normal;
}

.frame > :global(svg) { width: 100%; height: 100%; }
.frame > :global(.star) { position: absolute; top: 0.4rem; right: 0.4rem; }

.unknown {
  grid-template-rows: 1fr;
  border-style: dashed;
  background: none;
  color: #5c7c81;
  font: italic 2.2rem var(--font-heading);
}
