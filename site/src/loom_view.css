#loom {
  width: 100%;
  height: 100%;
  overflow: visible;
  transition: opacity 0.35s, translate 0.35s ease-in;
  -webkit-user-select: none;
  user-select: none;
}

#loom.leaving { opacity: 0; translate: 0 -2rem }

.finished .backing { filter: drop-shadow(0 0 36px #ffcb4dcc); transition: filter 1s }
.backing { fill: #0c0d1c }
.beam { fill: #6b4426 }
.post { fill: #8a5a32; stroke: #4a2d17; stroke-width: 1.5 }
.wood-grain { fill: none; stroke: #4a2d1755; stroke-dasharray: 70 14 26 9 }

.strip { transition: transform 0.18s ease-out }
.strip.movable { cursor: grab }
.strip.held { opacity: 0.25 }

.halo { fill: #ffffff14; stroke: #fffc; stroke-width: 2; opacity: 0; transition: opacity 0.15s }
.chosen .halo { opacity: 1 }

.lifted { pointer-events: none; filter: drop-shadow(0 6px 8px #000c) }
#loom:has(.lifted), #loom:has(.lifted) .strip { cursor: grabbing }

/* While there are strips to move, a finger drags them and not the page. */
#loom:has(.movable) { touch-action: pinch-zoom }
