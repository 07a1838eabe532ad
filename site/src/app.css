main {
  --side: 22.5rem;
  display: grid;
  grid-template:
    "table title" auto
    "table picker" auto
    "table finds" auto
    "table links" 1fr
    "table status" auto
    "table tools" auto
    / min(max(100dvh - 3rem, 32rem), 100vw - var(--side) - 6rem, 56rem) var(--side);
  gap: clamp(0.4rem, 6dvh - 2.3rem, 1.3rem) 2.5rem;
  justify-content: center;
  padding: 1.5rem;
  background: none;
  color: var(--cream);
}

header { grid-area: title; }

h1 {
  margin: 0;
  font-size: 2rem;
  font-weight: 400;
  line-height: 1.1;
}

h1 em { color: var(--gold); }

header p {
  margin: 0.6rem 0 0;
  color: var(--faint);
}

.table {
  grid-area: table;
  align-self: start;
  position: relative;
  overflow: hidden;
  padding: 0.6rem;
  border: 1px solid var(--line);
  border-radius: 1.1rem;
  background: radial-gradient(circle at 50% 42%, #1d3a40, #132529 78%);
  box-shadow: 0 1.5rem 4rem rgb(0 0 0 / 0.4);
}

@media (max-width: 52rem) {
  main {
    grid-template: "title" "picker" "table" "status" "tools" "finds" "links" / minmax(0, min(36rem, max(62dvh, 23rem)));
    gap: 0.45rem;
    padding: 0.8rem 0.6rem 1.5rem;
  }

  header { text-align: center; }
  h1 { font-size: 1.5rem; }
  header p { margin-top: 0.25rem; font-size: 0.82rem; }
  .table { padding: 0.25rem; border-radius: 0.7rem; box-shadow: none; }
}

/* On a short phone the introduction goes below the tools, so that they're on the first screen. */
@media (max-width: 52rem) and (max-height: 48rem) {
  main {
    grid-template-areas: "title" "picker" "table" "status" "tools" "about" "finds" "links";
    gap: 0.35rem;
    padding-top: 0.4rem;
  }

  header { display: contents; }
  h1 { grid-area: title; font-size: 1.3rem; }
  header p { grid-area: about; margin: 0.5rem 0; }
}
