.bed { fill: #553c3c; stroke: var(--track-edge, transparent); stroke-width: var(--track-edge-width, 4) }
.sleepers { stroke: #94705a; stroke-width: 32; stroke-dasharray: 4 7 }
.rails { stroke: #cfc4bb; stroke-width: 2.2 }
.platform { fill: var(--terrace) }
.beam, .hub { fill: var(--ink) }
.cable { fill: none; stroke: #ffe2a3; stroke-width: 2.4; stroke-linejoin: round }
.sheave { fill: var(--ink); stroke: #ffe2a3; stroke-width: 2.4 }

.wheel { --metal: #a9b2c3 }
.wheel.ready { --metal: #ffd45e }
.halo { fill: #fff3c2; opacity: 0; transition: opacity 0.3s }
.ready .halo { opacity: 0.6 }
.rim { fill: var(--ink); stroke: var(--metal); stroke-width: 4 }
.spokes { stroke: var(--metal); stroke-width: 3.5; stroke-linecap: round }
.wheel text { fill: var(--cream); font-size: 18px; font-weight: 700; text-anchor: middle }
.ready .hub { fill: var(--metal) }
.wheel.ready text { fill: var(--ink) }

.car { --livery: var(--stopping) }
.car.express { --livery: var(--express) }
.body { fill: var(--livery); stroke: var(--ink); stroke-width: 1.5 }
.cabin { fill: #39445f; stroke: var(--cream); stroke-width: 1.5 }
.seat { fill: #596685 }
.roof { fill: var(--cream); stroke: var(--ink); stroke-width: 1.5; stroke-linejoin: round }
.wheels { stroke: var(--ink); stroke-width: 12; stroke-linecap: round }
.tank { fill: #16202f }
.ballast { fill: #62cfff }
.bar { stroke: var(--livery); stroke-width: 2.5 }
