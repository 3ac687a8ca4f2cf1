/* It keeps to one line, so that a new count never resizes the loom under the player's hand. */
.tally {
  display: flex;
  flex: none;
  justify-content: center;
  gap: 1em;
  margin: 0;
  color: #c9c8dd;
  font-size: min(0.95rem, 3.35vw);
  line-height: 1.2;
  white-space: nowrap;
}

strong { color: var(--gold) }
b { color: var(--cotton) }

@media (orientation: landscape) and (max-width: 62rem) and (max-height: 30rem) {
  .tally { grid-area: tally; font-size: min(0.8rem, 1.9vw) }
}
