.lines { display: contents }

/* The preview's words scroll, to leave room for the tally above and the first queue below. */
.lines.tabbed { display: flex; flex: none; flex-direction: column; gap: 4px; max-height: max(245px, 100% - 78px) }

.chooser { flex: none; gap: 3px; margin: 0; padding: 0; border: 0; box-shadow: none }
.chooser :global([role="tab"]) { flex: 1; gap: 3px; min-width: 0; min-height: 34px; padding: 0; border: 1px solid var(--border); border-radius: 8px; background: var(--card) }
.chooser :global([aria-selected="true"]) { border-color: var(--foreground); box-shadow: inset 0 0 0 1px var(--foreground) }
.chosen { margin: 0; padding: 0 }

b { flex: none; width: 20px; border-radius: 5px; background: var(--stopping); color: #fff; font-size: 13px; line-height: 20px }
b.express { background: var(--express) }
b.ready { background: var(--brass); color: var(--ink) }
b.previewed { outline: 2px dashed var(--ghost) }
small { font-size: 11px }

/* In a high-contrast theme, the look gives the selected tab's text the color that goes with this. */
@media (forced-colors: active) {
  .chooser :global([aria-selected="true"]) { background: Highlight }
}
