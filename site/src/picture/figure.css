.skin-0 { --skin: #f7cfae }
.skin-1 { --skin: #b57a52 }
.skin-2 { --skin: #e0a678 }
.coat, .head, .hat, .barrel { stroke: var(--ink); stroke-width: 1.3; stroke-linejoin: round }
.coat, .hat { fill: var(--terrace) }
.head { fill: var(--skin) }
.barrel { fill: #d2914e }
.unloaded { transform: translateX(-17px) }
.unloaded .barrel { transform: translate(35px, -19px) rotate(90deg) scale(1.3) translateY(40px) }
.hair { fill: #7d5136 }
.hair.red { fill: #c9622f }
.legs { stroke: #6d7891; stroke-width: 4; stroke-linecap: round }
text { fill: var(--ink); font-size: 15px; font-weight: 700; text-anchor: middle }
