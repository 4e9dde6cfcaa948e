.help { width: 560px; max-width: calc(100vw - 16px) }
header { display: flex; align-items: center; justify-content: space-between }
h2 { margin: 0; font-size: 26px }

ul { display: grid; gap: 12px; margin: 0; padding: 10px 6px; color: var(--muted-foreground); font-size: 14px; line-height: 1.4; list-style: none }
li { display: grid; grid-template-columns: 24px 1fr; gap: 12px; margin: 0 }
li :global(svg) { width: 24px; height: 24px; color: var(--primary-text) }
b { color: var(--foreground) }
