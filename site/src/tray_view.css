.tray { display: grid; gap: 4px; width: min(100%, 25rem) }
.tray > div { display: flex; justify-content: center; gap: 4px }

button {
  flex: 0 0 calc(10% - 3.6px);
  min-width: 0;
  height: 2.2rem;
  min-height: 0;
  padding: 0;
  border: none;
  border-radius: 5px;
  background: #e9dcbe;
  box-shadow: inset 0 -3px #0003;
  color: var(--ink);
  font: 700 1.05rem var(--font-heading);
  touch-action: manipulation;
}

button:hover { background: #fff8e8 }
button:active { background: var(--gold) }
.erase { flex-basis: calc(20% - 3.2px) }
