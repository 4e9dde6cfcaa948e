section { display: flex; gap: 10px; padding: 2px 2px 4px; color: var(--muted-foreground); font-size: 13px }
.share { display: grid; gap: 3px; white-space: nowrap; transition: flex-grow 0.3s }
.drops { display: flex; gap: 2px; height: 9px; border-radius: 3px; background: var(--border) }
i { flex: 1; border-radius: 2px; background: var(--water) }
.cars i { background: #1f97da }
.sea i { background: #1b6089 }
b { color: var(--foreground) }
