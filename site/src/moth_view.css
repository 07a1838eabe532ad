.moth { --ink: hsl(var(--hue) 50% 14%); }

.deep { stop-color: hsl(var(--hue) 62% 30%); }
.main { stop-color: hsl(var(--hue) 78% 58%); }
.pale { stop-color: hsl(var(--hue) 90% 82%); }
.accent { stop-color: hsl(var(--accent) 90% 68%); }

.veins, .margin, .fringe, .feeler, .plume { fill: none; }

.veins {
  stroke: var(--ink);
  stroke-width: 0.025px;
  stroke-linecap: round;
  opacity: 0.3;
}

.margin { stroke: var(--ink); stroke-width: 0.22px; }
.fringe { stroke: var(--cream); stroke-width: 0.045px; }
.fleck { fill: var(--cream); }
.iris { fill: hsl(var(--accent) 95% 72%); stroke: var(--ink); stroke-width: 0.05px; }
.pupil { fill: hsl(var(--hue) 62% 36%); stroke: var(--ink); stroke-width: 0.08px; }

.body { fill: hsl(var(--hue) 45% 80%); stroke: var(--ink); stroke-width: 0.045px; }
.feeler { stroke: #ecdcb8; stroke-linecap: round; }
.plume { stroke: #ecdcb8; stroke-width: 0.2px; stroke-dasharray: 0.02 0.06; }

/* Whatever holds a moth can set --beats to make it flutter. */
.wings { animation: flutter 3.4s ease-in-out 1.7s var(--beats, 0); }

/* Chromium blurs the wings if this animates transform instead. */
@keyframes flutter {
  0%, 20%, 40%, 100% { scale: 1 1; }
  10%, 30% { scale: 0.45 1; }
}
