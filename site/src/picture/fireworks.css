.burst { stroke: var(--terrace); stroke-width: 3; stroke-linecap: round }

@media (prefers-reduced-motion: no-preference) {
  .burst { animation: burst 2.7s ease-out infinite backwards }
}

@keyframes burst {
  0% { transform: scale(0) }
  30% { transform: scale(0.9); opacity: 1 }
  70%, 100% { transform: translateY(12px) scale(1.1); opacity: 0 }
}
