#preview { display: contents }
.preview { margin: 0; padding: 4px 10px 6px; overflow-y: auto; border: 2px dashed var(--ghost); border-radius: 12px; background: var(--card); font-size: 13px; line-height: 1.3 }
h3 { display: flex; align-items: center; gap: 6px; margin: 0; font: 700 1em/1.4 var(--font-sans) }
p, li { margin: 0 }
ul { margin: 3px 0 0; padding: 3px 0 0; border-top: 1px solid var(--border); list-style: none }
strong { color: var(--over-par) }

/* On a wide screen it hangs over the sea, so that no card moves. */
@media (min-width: 901px) {
  .preview { position: absolute; grid-area: stage; top: 68px; left: 8px; width: calc(var(--preview-width) - 8px); max-height: calc(100% - 76px); padding: 10px 12px; box-shadow: 0 2px 8px #0004; font-size: 14px }
  p, li { margin-top: 6px }
  ul { margin-top: 8px }
}

/* Under a card there are only a few lines to spare, so the sentences run on. */
@media (max-width: 900px) {
  .preview { padding-block: 2px; line-height: 1.25 }

  /* A phone hides scroll bars, so the foot is shaded until the last line has come up. */
  .preview {
    background:
      linear-gradient(var(--card), var(--card)) bottom / 100% 16px no-repeat local,
      linear-gradient(transparent, color-mix(in srgb, var(--ghost) 45%, transparent)) bottom / 100% 16px no-repeat,
      var(--card);
  }

  h3 { float: left; margin-right: 8px; line-height: inherit }
  ul { margin-top: 1px; padding-top: 1px }
  li { display: inline; margin-right: 0.3em }
  li::after { content: " " }
}
