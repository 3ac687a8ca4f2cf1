.fringe { stroke-width: 13; stroke-dasharray: 2 3 }
.patch { fill: var(--cotton) }

.cell { transition: opacity 0.2s }
.cell.spare { opacity: 0.45 }

.letter {
  fill: var(--ink);
  font: 700 31px var(--font-heading);
  text-anchor: middle;
}

.letter.unknown { fill: #fbf1da80; font-size: 24px }

.warp { stroke-dasharray: 1.5 3.5; filter: brightness(1.25) }
.vacancy { fill: #14162bd9; stroke: var(--cotton); stroke-dasharray: 4 4; stroke-opacity: 0.7 }

.cursor { fill: none; stroke: #fff; stroke-width: 3.5; filter: drop-shadow(0 0 3px #000) }

/* A new letter is woven in from the top, one pass of the shuttle at a time. */
.woven { animation: weave 0.3s steps(8) }
@keyframes weave { from { clip-path: inset(0 0 100%) } to { clip-path: inset(0) } }

.pin { filter: drop-shadow(0 2px 1px #000a) }
.pin path { stroke: #eef1f6; stroke-width: 3; stroke-linecap: round }
.pin circle { fill: #ff5347; stroke: #fff; stroke-width: 1.5 }
.pin .glint { fill: #fffc; stroke: none }

.tacking { fill: none; stroke: #d23327; stroke-width: 1.5; stroke-dasharray: 4 3 }

/* A finished panel is trimmed and unpinned, and its new word is picked out in gold. */
:global(.finished) .cell.spare, :global(.finished) .fringe, :global(.finished) .pin {
  opacity: 0;
  transition: opacity 0.7s 0.3s;
}

:global(.finished) .new .patch { fill: #ffdd80; transition: fill 0.7s }
