.finish { display: grid; justify-items: center; align-content: center; flex: 1; min-height: min-content; max-height: 300px; gap: 8px; padding: 12px; border: 1px solid var(--brass); border-radius: 12px; background: var(--card); text-align: center }
h2 { margin: 0; font-size: 28px }
p { margin: 0 0 6px }
.alert { margin: 0; padding: 4px 10px; font-size: 14px }
.row { justify-content: center }

.stars { display: inline-flex; gap: 0.1em; color: var(--input) }
.stars span { display: flex }
.stars :global(svg) { width: 1em; height: 1em }
.earned { color: #c98f1f }
.earned :global(svg) { fill: #ffcb45 }
.finish .stars { font-size: 40px }

@media (prefers-reduced-motion: no-preference) {
  .finish .earned { animation: pop 0.5s cubic-bezier(0.3, 1.8, 0.6, 1) backwards }
  .finish .earned:nth-child(2) { animation-delay: 0.18s }
  .finish .earned:nth-child(3) { animation-delay: 0.36s }
}

@keyframes pop { from { transform: scale(0) rotate(-70deg) } }
