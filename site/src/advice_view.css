/* The height is fixed, so that new advice never resizes the loom under the player's hand. */
.advice { flex: none; height: 3.4rem; text-align: center }

h2 { margin: 0; color: var(--gold); font-size: clamp(0.8rem, 3.7vw, 1.3rem) }
p { margin: 0.15rem 0 0; color: #c9c8dd; font-size: 0.95rem; line-height: 1.3; text-wrap: balance }

@media (max-width: 64rem) {
  .advice { height: 3.8rem }
  p { font-size: 0.85rem }
}

@media (orientation: landscape) and (max-width: 62rem) and (max-height: 30rem) {
  .advice { grid-area: advice; align-self: center; height: auto }
  h2 { font-size: clamp(0.8rem, 2.3vw, 1.1rem) }
}
