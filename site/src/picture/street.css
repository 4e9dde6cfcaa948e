.paint-0 { --wall: #f7e8cf }
.paint-1 { --wall: #f1c9a5 }
.paint-2 { --wall: #eab7ae }
.paint-3 { --wall: #cfdcd2 }
.paint-4 { --wall: #f3dc9e }
.wall { fill: var(--wall) }
.shade { fill: #4a2c35; opacity: 0.13 }
.roof { fill: color-mix(in srgb, var(--terrace) 72%, #4a2c35) }
.door { fill: #6b4a45 }
.windows { fill: #56617a; stroke: #ffd34d00; stroke-width: 6; stroke-linejoin: round; transition: fill 0.8s, stroke 0.8s }
.lit .windows { fill: #fff6b8; stroke: #ffb52e99; paint-order: stroke }
.shelter { fill: #4b4a5e; stroke: var(--cream); stroke-width: 2.5 }
.bench { fill: none; stroke: #94705a; stroke-width: 3.5 }
.awning { fill: var(--terrace) }
.cypress { fill: #3c6b4f }
.olive { fill: #6b9457 }
.trunk { fill: #5d4037 }
