/* There's always room for two lines, so that the buttons below never move. */
.standing {
  grid-area: status;
  display: grid;
  align-content: center;
  min-height: 2lh;
  margin: 0;
  font-size: 0.98rem;
  line-height: 1.35;
  text-align: center;
}

.count { color: #9fdcf5; }
.nudge { color: var(--gold); }
.reply { font-weight: 600; }
