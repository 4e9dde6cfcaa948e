svg { display: block; width: 100%; height: 100%; overflow: visible; user-select: none; touch-action: manipulation }

/* On a wide screen, a small town leaves room for the sea, and any town for a preview's words. */
@media (min-width: 901px) {
  svg { max-width: min(var(--span) * 0.112%, 100% - var(--preview-width)); margin-left: auto }
}

svg :global(.upper), svg :global(.wheel) { cursor: pointer }
svg :global(.upper:hover), svg :global(.wheel:hover) { filter: brightness(1.15) }
.rider, .warning-sign { pointer-events: none }
.culprit { --track-edge: var(--alarm); --track-edge-width: 9 }

.stream { fill: none; stroke: var(--water); stroke-width: 9; stroke-linecap: round; stroke-linejoin: round; pointer-events: none }
.foam { stroke: #e3f7ff; stroke-width: 4; stroke-dasharray: 5 15; animation: run 0.12s linear infinite }

@keyframes run { to { stroke-dashoffset: -20 } }
