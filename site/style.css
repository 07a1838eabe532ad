@import "stet/look";

@palette { color: #3f9c95 }

/* Moths come out at night, so the page is always dark. */
:root {
  --night: #0b1619;
  --felt: #15282d;
  --line: #2a464c;
  --cream: #f4ecd8;
  --faint: #a3b8b7;
  --gold: #f0c05a;
  --glass: #d6f4ff;
  --pinned: #ff8fd0;
  --font-heading: "Iowan Old Style", "Palatino Linotype", Palatino, Georgia, serif;
}

body {
  display: grid;
  align-content: center;
  min-height: 100dvh;
  background: var(--night);
  color: var(--cream);
}

h2 { font-family: var(--font-heading); font-weight: 400; }

button {
  border: 1px solid var(--line);
  background: var(--felt);
  color: var(--cream);
}

button:enabled:hover { border-color: var(--faint); }

button.primary {
  border-color: var(--gold);
  background: var(--gold);
  color: var(--night);
}

@media (max-width: 52rem) {
  body { align-content: start; }
}

@media (prefers-reduced-motion: reduce) {
  * { animation: none !important; transition: none !important; }
}
