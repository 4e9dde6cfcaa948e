.paving { fill: var(--terrace) }
.arches { fill: #e6d2b3; filter: drop-shadow(0 3px 0 #4a2c3540) }
.sign rect, .plate { fill: var(--ink) }
.sign circle { fill: var(--terrace) }
.numeral { fill: var(--ink); font-size: 16px; font-weight: 700; text-anchor: middle }
.name { fill: var(--cream); font: 700 16px var(--font-heading) }
.pipe { fill: none; stroke: #4f6f8c; stroke-width: 7; stroke-linejoin: round }
.inside { fill: #2b3a52 }
.water { fill: var(--water) }
.mark { stroke: #fff; opacity: 0.35 }
.walls { stroke: #f0e0c4; stroke-width: 7; stroke-linecap: round }
.culprit .walls { stroke: var(--alarm) }
.culprit .plate { stroke: var(--alarm); stroke-width: 4 }
.gauge { fill: #9fe2ff; font-size: 21px; font-weight: 700; text-anchor: middle }
.gauge tspan { fill: #c3cad8; font-size: 15px; font-weight: 400 }

/* A phone draws the town small, but these have to stay readable. */
@media (max-width: 900px) {
  .reading { transform: translateY(-9px) scale(1.6) }
}
