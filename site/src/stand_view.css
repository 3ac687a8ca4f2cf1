.stand {
  display: flex;
  flex-direction: column;
  gap: 0.75rem;
  padding: 1rem;
  background: radial-gradient(circle at 50% 38%, #f0dcb8, #d9b485);
  color: var(--ink);
  text-align: center;
}

header { display: flex; align-items: center; justify-content: center; gap: min(1.5rem, 2vw) }
h2 { margin: 0; font: 700 1.3rem var(--font-heading) }
hgroup p { margin: 0; color: #5d3a1e }
hgroup span { white-space: nowrap }

.offer { align-self: center; border-color: #8a5a32; background: var(--cotton); color: var(--ink) }

.alcove { position: relative; isolation: isolate; flex: 1 1 0; min-height: 0 }

/* The sun comes out behind a finished robe. */
.alcove.complete::before {
  content: "";
  position: absolute;
  inset: 0 -1rem;
  z-index: -1;
  background: repeating-conic-gradient(#fffbe8 0 5deg, var(--gold) 0 10deg);
  mask: radial-gradient(closest-side, #000 70%, transparent);
  animation: sunrise 1.6s 0.6s ease-out backwards;
}

@keyframes sunrise { from { opacity: 0; scale: 0.4 } }

ol { display: flex; flex-wrap: wrap; justify-content: center; gap: 6px; margin: 0; padding: 0 }

li {
  width: calc(25% - 5px);
  height: 4.7rem;
  margin: 0;
  border: 1px dashed #8a5a32;
  border-radius: 4px;
  list-style: none;
}

li > button {
  display: grid;
  place-content: center;
  place-items: center;
  gap: 0;
  width: 100%;
  height: 100%;
  padding: 0;
  color: #4a2d17;
  font-size: clamp(0.66rem, 1vw, 0.8rem);
  line-height: 1.25;
  white-space: nowrap;
}

li > button:disabled { opacity: 1; cursor: default }
li > button:enabled:hover { background: #fff6 }
li > button:focus-visible { outline: 2px solid var(--ink); outline-offset: 1px }
li.sewn { border-color: transparent; background: var(--cotton); box-shadow: 0 1px 2px #0004 }
li.current { background: #ffd873 }
.reweave { padding: 0 0.5em; border-radius: 1em; background: var(--dusk); color: var(--cotton) }
.motto { color: var(--ink); font: 700 clamp(0.85rem, 1.3vw, 1.05rem) var(--font-heading) }

@media (max-width: 56rem), (orientation: landscape) and (max-width: 62rem) and (max-height: 30rem) {
  .alcove { flex: none; height: min(105vw, 32rem) }
}
