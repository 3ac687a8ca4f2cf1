.robe { width: 100%; height: 100% }

.wood { fill: #8a5a32; stroke: #5d3a1e }

.calico { fill: #f8efdc; stroke: #a88f6c; stroke-dasharray: 5 4; transition: fill 0.6s }
:global(.alcove) .calico { cursor: pointer }
.calico.current { fill: #ffd873; stroke: #8a5a32 }
.seam { stroke: #2a1a1299; stroke-width: 1.2; stroke-linejoin: round }
[data-part="pocket"] { filter: drop-shadow(0 1px 2px #0007) }
[data-part="pocket"] .seam { stroke: var(--night); stroke-width: 4 }

.patch { fill: var(--cotton) }
text { fill: var(--ink); font: 700 13px var(--font-heading); text-anchor: middle }

/* A panel's strips unroll onto the robe, one after another. */
.band { animation: unroll 0.8s ease-out backwards }
@keyframes unroll { from { clip-path: inset(0 0 100%) } to { clip-path: inset(0) } }

.facing { fill: #f8efdc; stroke: #a88f6c; transition: fill 1s 1s }
.opening { fill: #3a2517 }
.needlework { fill: none; stroke: #a88f6c; stroke-dasharray: 5 4 }
.embroidered .facing { fill: var(--night); stroke: var(--gold); stroke-width: 2 }

.embroidered .needlework {
  stroke: var(--gold);
  stroke-width: 6;
  stroke-dasharray: 0 9.5;
  stroke-linecap: round;
}

.hem { filter: drop-shadow(0 0 4px var(--gold)); animation: gild 1s 1s backwards }
.braid { fill: var(--gold); stroke: #8a5a00; stroke-width: 1.5; stroke-linejoin: round }
.beads { fill: none; stroke: #8a5a00; stroke-width: 5; stroke-dasharray: 0 9.5; stroke-linecap: round }
@keyframes gild { from { opacity: 0 } }
