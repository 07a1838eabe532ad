.star { display: inline-flex; color: var(--gold); }
.star :global(svg) { fill: currentColor; }
