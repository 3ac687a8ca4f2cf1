.thread { --strand: #fff; pointer-events: none }
.thread.whole { --strand: var(--gold) }

.stitch, .spool { fill: var(--strand); stroke: var(--ink); stroke-width: 1.5 }
.stitch { transform: scaleX(0); transition: transform 0.12s linear }
.stitch.sewn { transform: none }
.spindle { fill: var(--ink) }

.knot circle { fill: #4a2d17; stroke: var(--ink); stroke-width: 1.5; transition: fill 0.3s }
.whole .knot circle { fill: var(--gold) }
.whole .knot.tied circle { fill: #8fe0a5 }
.knot text { fill: var(--ink); font: 700 16px var(--font-sans); text-anchor: middle }
.knot path { fill: none; stroke: var(--ink); stroke-width: 3; stroke-linecap: round }
.knot .cross { stroke: #b98a5e; stroke-width: 2 }
