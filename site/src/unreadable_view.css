.unreadable {
  grid-column: 1 / -1;
  display: grid;
  place-content: center;
  justify-items: center;
  gap: 1rem;
  padding: 1.5rem;
  text-align: center;
}

h2 { margin: 0; color: var(--gold) }
p { margin: 0 }

@media (max-width: 56rem), (orientation: landscape) and (max-width: 62rem) and (max-height: 30rem) {
  .unreadable { min-height: 100svh }
}
