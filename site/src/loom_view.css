#loom { width: 100%; height: 100%; user-select: none; -webkit-user-select: none }

.backing { fill: #0c0d1c }
.beam { fill: #6b4426 }
.post { fill: #8a5a32; stroke: #4a2d17; stroke-width: 1.5 }
.wood-grain { fill: none; stroke: #4a2d1755; stroke-dasharray: 70 14 26 9 }

.strip { transition: transform 0.18s ease-out }
