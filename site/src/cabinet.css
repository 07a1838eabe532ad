.cabinet { --popup-width: 72rem; }

.total { margin: -0.9rem 0 0.9rem; color: var(--faint); }

.stack { --gap: 0.5rem; }
.stack h3 { margin: 0; }

h3 {
  margin: 0 0 0.5rem;
  font: italic 1.3rem var(--font-heading);
}

h3 small {
  margin-left: 0.7rem;
  color: var(--faint);
  font: 0.8rem var(--font-sans);
}

.cases {
  display: grid;
  grid-template-columns: repeat(auto-fill, minmax(min(10rem, 45%), 1fr));
  gap: 0.5rem;
}

.case {
  display: grid;
  grid-template: 5.2rem 1.6rem / minmax(0, 1fr);
  gap: 0;
  height: auto;
  padding: 0.3rem 0.55rem;
  background: radial-gradient(circle at 50% 38%, #26444a, #112226 75%);
}

.case[aria-current="true"] { border-color: var(--gold); }

.moths {
  display: grid;
  grid-auto-flow: column;
  grid-auto-columns: minmax(0, 1fr);
  place-items: center;
}

.mounted { position: relative; width: 100%; }
.mounted > :global(svg) { display: block; width: 100%; height: 5.2rem; }
.mounted > :global(.star) { position: absolute; top: 0.15rem; right: 0; font-size: 0.75rem; }

.pin {
  color: #5c7c81;
  font: italic 1.5rem var(--font-heading);
}

.label, .name {
  display: flex;
  align-items: center;
  gap: 3px;
}

.name { margin-right: auto; font: 1rem var(--font-heading); }
.name :global(svg) { color: var(--gold); }
