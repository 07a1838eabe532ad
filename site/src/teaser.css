.teaser {
  display: grid;
  grid-template-columns: 1fr auto 1fr auto 1.3fr;
  align-items: center;
  gap: 0.7rem;
  margin-bottom: -0.9rem;
  color: var(--faint);
}

/* The tools need the room more than this does. */
@media (max-width: 52rem), (max-height: 49rem) {
  .teaser { display: none; }
}
