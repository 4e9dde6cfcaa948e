.queue { display: grid; grid-template-columns: 38px minmax(0, 1fr); gap: 3px 2px; margin: 0; padding: 4px 10px 6px; border: 1px dashed var(--input); border-radius: 12px }
h3 { grid-column: 1 / -1; display: flex; gap: 6px; margin: 0; font: 600 14px/18px var(--font-sans) }
h3 .muted { font-weight: 400 }

.front { color: var(--foreground); font-size: 12px; font-weight: 700; line-height: var(--cell) }
.waiting { display: grid; grid-template-columns: repeat(auto-fill, var(--cell)); gap: 2px }
.waiting > :global(:first-child) { outline: 2px solid var(--brass); outline-offset: -1px }

/* Under a single card, a queue takes one row. */
@media (max-width: 900px) {
  .queue { grid-template-columns: auto 34px minmax(0, 1fr); align-items: center; padding-block: 3px }
  h3 { grid-column: 1; gap: 4px; margin-right: 8px; font-size: 13px }
  .waiting { grid-template-columns: none; grid-auto-flow: column; grid-auto-columns: minmax(0, var(--cell)) }
}
