footer { grid-area: guide; display: flex; align-items: center; gap: 6px 16px; min-height: 80px; padding: 0 20px 14px; background: #1b6089; color: #fff }
p { flex: 1; margin: 0; font-size: 16px; line-height: 1.35 }
strong { color: #ffe08a }
.tools { display: flex; gap: 6px }
button { min-width: 96px; border: 1px solid #ffffff40; background: #ffffff1c; color: #fff; outline-color: #fff }
button:hover:enabled { background: #ffffff38 }
button.urgent, button.urgent:hover:enabled { background: var(--brass); color: var(--ink) }

/* Four buttons in a row would leave the text too little. */
@media (min-width: 901px) and (max-width: 1239px) {
  .tools { display: grid; grid-template-columns: 1fr 1fr }
}

/* The text keeps room for three lines, so that the buttons under it don't move. */
@media (max-width: 900px) {
  footer { flex-direction: column; align-items: stretch; gap: 2px; padding: 0 8px 6px }
  p { flex: none; min-height: 3lh; align-content: center; font-size: 14px; line-height: 16px }
  button { flex: 1; min-width: max-content; min-height: 32px; padding: 0 4px }
}

/* On most phones there's only room for the words, which a touch screen would make larger. */
@media (max-width: 429px), (max-width: 839px) and (orientation: landscape) {
  .tools { gap: 4px }
  button { min-width: min-content; font-size: 14px; line-height: 14px; white-space: normal }
  button :global(svg) { display: none }
}
