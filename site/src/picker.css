nav {
  grid-area: picker;
  display: flex;
  align-items: center;
  justify-content: space-between;
  padding-top: 1.1rem;
  border-top: 1px solid var(--line);
}

hgroup { display: block; text-align: center; }
h2 { margin: 0; font-size: 1.7rem; line-height: 1.1; }
p { margin: 0; color: var(--faint); font-size: 0.8rem; }

button {
  width: 2.6rem;
  height: 2.6rem;
  border-radius: 50%;
}

@media (max-width: 52rem) {
  nav { padding: 0; border: none; }
  h2 { font-size: 1.3rem; }
}
