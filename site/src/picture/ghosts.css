.ghosts { pointer-events: none }
.outline, .pin { fill: var(--ghost); stroke: #fff; stroke-width: 2.5; stroke-dasharray: 6 4 }
.outline { fill-opacity: 0.55 }
.berth { fill-opacity: 0.25 }
.stem { stroke: #fff; stroke-width: 2.5 }
text { fill: #fff; font-size: 26px; font-weight: 700; text-anchor: middle }
