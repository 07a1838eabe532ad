.hatching {
  --beats: infinite;
  position: absolute;
  inset: 0;
  padding: inherit;
  container-type: inline-size;
}

/* This hides the pieces, just as the moth has covered them. */
.hatching::before {
  content: "";
  position: absolute;
  inset: 0;
  background: radial-gradient(circle at 50% 40%, #31555a, #0f1f23 68%);
  animation: appear 500ms 450ms backwards;
}

.stage {
  position: relative;
  aspect-ratio: 1;
  animation: appear 500ms 250ms backwards;
}

.rising {
  transform: translate(6.5px, 5.1px) rotate(0deg) scale(var(--scale));
  animation: rise 900ms 900ms cubic-bezier(0.5, 0, 0.2, 1) backwards;
}

.axis {
  stroke: var(--glass);
  stroke-width: 0.02px;
  stroke-dasharray: 0.1 0.1;
  opacity: 0.55;
}

.caption {
  position: absolute;
  inset: auto 0 4cqw;
  text-align: center;
  animation: appear 500ms 1300ms backwards;
}

h2 {
  margin: 0;
  font-size: max(1.3rem, 5.4cqw);
  font-style: italic;
  font-weight: 400;
  line-height: 1.1;
}

h2 :global(.star) { margin-left: 0.3em; font-size: 0.75em; }

p {
  margin: 0.7cqw 0 2.2cqw;
  color: var(--faint);
  font-size: max(0.78rem, 2.2cqw);
}

.choices {
  display: flex;
  justify-content: center;
  gap: 0.5rem;
}

/* The tap that made the answer mustn't land on a button that hasn't yet appeared. */
@keyframes appear {
  from { opacity: 0; pointer-events: none; }
}

/* So the caption still has to wait when nothing else is animated. */
@media (prefers-reduced-motion: reduce) {
  .caption { animation: appear 1300ms step-end !important; }
}

@keyframes rise {
  from { transform: translate(var(--x), var(--y)) rotate(var(--angle)) scale(1); }
}
