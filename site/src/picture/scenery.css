.slow { transition: opacity 2s, transform 2s }
.sun { fill: #fff1bd }
.stars { stroke: #fff; stroke-width: 2.2; stroke-linecap: round; opacity: 0.8 }
.cloud { fill: #fff }
.gulls { fill: none; stroke: #44566b; stroke-width: 1.8; stroke-linecap: round }
.headland { fill: #6c7fa3; opacity: 0.55 }
.offing { fill: #5aa5c0 }
.glitter { stroke: #ffedb8; stroke-width: 3; stroke-linecap: round; opacity: 0.75 }
.downs { fill: #6f9f62 }
.downs.far { fill: #8db385 }
.crags { fill: #4a2c35; opacity: 0.11 }
.crags.lit { fill: #ffe9c4; opacity: 0.13 }
.shadow { fill: #2a1c4d }
.wave { fill: #1b6089 }
.wave.back { fill: #3388ae }
.sail { fill: #fff8e8 }
.hull { fill: #b8453a }

@media (prefers-reduced-motion: no-preference) {
  .wave { animation: swell 7s linear infinite }
  .wave.back { animation: swell 11s linear infinite reverse }
  .cloud { animation: drift 60s ease-in-out infinite alternate }
  .gulls { animation: drift 19s ease-in-out infinite alternate-reverse }
  .boat { animation: rock 3s ease-in-out infinite alternate }
}

@keyframes swell { to { transform: translateX(80px) } }
@keyframes drift { to { transform: translate(-130px, 10px) } }
@keyframes rock { from { transform: rotate(-3deg) } to { transform: rotate(3deg) translateY(2px) } }
