/* There's always room for four lines, so that the buttons below never move. */
.standing {
  grid-area: status;
  display: grid;
  align-content: center;
  min-height: 4lh;
  margin: 0;
  font-size: 0.9rem;
  line-height: 1.22;
  text-align: center;
}

.count { color: #9fdcf5; }
.nudge { color: var(--gold); }
.reply { font-weight: 600; }
