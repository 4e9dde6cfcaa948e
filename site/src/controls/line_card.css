fieldset {
  --livery: var(--stopping);
  display: grid;
  grid-template-columns: minmax(0, 1fr) 88px;
  gap: 2px 6px;
  min-width: 0;
  margin: 0;
  scroll-margin: 8px;
  padding-block: var(--card-padding);
  padding-inline: 10px;
  border: 1px solid var(--border);
  border-radius: 12px;
  background: var(--card);
}
fieldset.express { --livery: var(--express) }

h3 { grid-column: 1; display: flex; flex-wrap: wrap; align-items: center; gap: 0 4px; margin: 0; font: 600 13px var(--font-sans) }
h3 .muted { font-weight: 400 }
.letter { width: 24px; border-radius: 6px; background: var(--livery); color: #fff; line-height: 21px; text-align: center }

/* The rows share their columns, which narrow together when a load is very long. */
.load { grid-column: 1; display: grid; grid-template-columns: 38px repeat(var(--cells), minmax(0, var(--cell))); align-items: center; gap: 2px; height: var(--cell) }
.upper { grid-row: 2 }
.lower { grid-row: 3 }
.weight { display: flex; align-items: center; gap: 2px; font-size: 16px }

.bucket { display: grid; place-content: center; min-width: 0; min-height: 0; width: 100%; height: var(--cell); padding: 0; border: 1.5px solid #2b9bd6; border-radius: 6px; color: #2b9bd6; cursor: pointer; transition: background 0.15s }
.bucket.dry { border: 1.5px dashed var(--input); color: var(--input); opacity: 0.6 }
.bucket[aria-pressed="true"] { background: #1f97da; color: #fff }
.bucket[aria-pressed="true"] :global(svg) { fill: #fff }
@media (hover: hover) {
  .bucket[aria-pressed="false"]:not(.dry):is(:hover, :has(~ .bucket:hover)) { background: #3db8f540 }
}

.look { grid-area: 1 / 2; gap: 4px; min-height: calc(var(--cell) - 2px); padding: 0; font-size: 13px }
.look[aria-expanded="true"] { border-color: var(--ghost); background: var(--ghost); color: #fff }

.release { grid-area: 2 / 2 / 4; display: grid; place-content: center; gap: 0; height: auto; padding: 0; color: var(--muted-foreground); font-weight: 700 }
.release small { color: inherit; font-size: 12px; font-weight: 400 }
.release.ready { border-color: #c98f1f; background: var(--brass); color: var(--ink) }

.supplies { grid-column: 1 / -1; display: flex; flex-wrap: wrap; justify-content: space-between; gap: 0 8px; margin: 0; color: var(--muted-foreground); font-size: 12px; line-height: 14px }
.supplies b { color: var(--foreground) }

fieldset > :global(.warning-badge) { grid-area: 3 / 1; place-self: center end }
fieldset.culprit { border-color: var(--alarm); box-shadow: 0 0 0 2px var(--alarm) }
fieldset.hinted { border-color: var(--brass); box-shadow: 0 0 0 3px var(--brass) }
