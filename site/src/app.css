.app { display: grid; grid-template: auto minmax(0, 1fr) / minmax(0, 1fr); height: 100dvh; min-height: 300px }

header { display: flex; align-items: center; gap: 4px; height: 48px; padding: 0 12px 0 20px; background: var(--ink); color: var(--cream) }
h1 { flex: 1; margin: 0; font-size: 22px; white-space: nowrap }
h1 i { color: var(--brass); font-weight: 400 }
header button { min-height: 36px; padding: 0 10px; border: 0; background: none; box-shadow: none; color: inherit; outline-color: #fff }
header button:hover { background: #ffffff22 }

/* The look lets a pressed button keep its own colors in a high-contrast theme. Sound's need the dark header. */
header button[aria-pressed] { forced-color-adjust: auto }

.loading { display: grid; place-content: center; background: linear-gradient(#5fb0d8, #c4e2e2, #ffe0a8); color: var(--ink); font: italic 22px var(--font-heading) }

.game { --preview-width: 0px; position: relative; display: grid; grid-template: "stage controls" minmax(0, 1fr) "guide controls" auto / minmax(0, 1fr) clamp(320px, 50%, 400px) }
.game.previewing { --preview-width: clamp(190px, 18vw, 300px) }
.stage { grid-area: stage; position: relative; min-height: 0; overflow: hidden }
aside { --cell: 30px; --card-padding: 6px 4px; grid-area: controls; display: flex; flex-direction: column; gap: 6px; padding: 10px 12px; overflow-y: auto; background: var(--paper) }

/* Six cards have to fit on a laptop's screen. */
@media (orientation: landscape) and (max-height: 920px) {
  aside.crowded { --cell: 26px; --card-padding: 3px 2px; gap: 4px; padding-block: 6px }
}

/* Where the picture's own queues can be read, the cards come first, and never move. */
@media (min-width: 901px) and (min-height: 600px) {
  aside > :global(:is(.queue, ul)) { order: 1 }
}

.tally { display: flex; align-items: end; justify-content: space-between; gap: 8px; padding: 0 2px }
hgroup { display: block }
hgroup p, dt { margin: 0; color: var(--muted-foreground); font-size: 12px }
h2, dd { margin: 0; font: 700 22px/1.15 var(--font-heading) }
dl { display: flex; gap: 14px; margin: 0; text-align: center }
dl div { display: block }
.over { color: var(--over-par) }

/* A single card comes first too, so that it stays under the finger as queues come and go. */
@media (max-width: 900px) {
  aside { --card-padding: 4px 2px; gap: 4px; padding: 4px 8px }
  aside > :global(.queue) { order: 1 }
  aside > :global(:is([aria-label="Water"], ul)) { order: 2 }
  hgroup p, dt { font-size: 11px; line-height: 12px }
  h2, dd { font-size: 17px; line-height: 19px }
}

/* On a narrow screen the controls scroll under the picture, which leaves them enough room to play
   without that. If it's short too, the page scrolls. */
@media (max-width: 900px) and (orientation: portrait), (max-width: 559px) {
  .app { min-height: 480px }
  header { height: 36px; padding-left: 12px }
  h1 { font-size: 18px }
  .game { grid-template: "stage" clamp(200px, min(42dvh, 100dvh - 464px), 90vw) "guide" auto "controls" minmax(0, 1fr) / minmax(0, 1fr) }
}

/* The labels are still there for a screen reader. */
@media (max-width: 600px) {
  header span { position: absolute; width: 1px; height: 1px; overflow: hidden; clip-path: inset(50%) }
}
