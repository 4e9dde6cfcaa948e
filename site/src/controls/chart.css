.chart { width: 760px; max-width: calc(100vw - 16px) }
header { display: flex; align-items: center; gap: 12px }
h2 { flex: 1; margin: 0; font-size: 26px }
.alert { margin: 10px 0 0; padding: 4px 10px }
section { display: grid; grid-template-columns: 180px 1fr; align-items: center; gap: 6px; margin: 10px 0 0 }
h3 { display: grid; margin: 0; font-size: 18px }
h3 small { color: var(--muted-foreground); font: 13px var(--font-sans) }

.towns { display: grid; grid-template-columns: repeat(3, minmax(0, 1fr)); gap: 6px }
.town { display: grid; align-content: start; padding: 6px 10px; border: 1px solid var(--border); border-radius: var(--radius); background: var(--paper); color: inherit; font-size: 14px; text-decoration: none }
.town:hover { border-color: var(--brass) }
.town[aria-current] { border-color: var(--brass); box-shadow: 0 0 0 2px var(--brass) }
.town small { display: flex; align-items: center; justify-content: space-between; color: var(--muted-foreground) }
.badge { justify-self: end }

@media (max-width: 640px) {
  section { grid-template-columns: 1fr }
  .town, .button { padding-inline: 6px; font-size: 13px }
}
