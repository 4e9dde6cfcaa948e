.tools { display: flex; gap: 6px }
button { min-width: 96px; border: 1px solid #ffffff40; background: #ffffff1c; color: #fff; outline-color: #fff }
button:hover:enabled { background: #ffffff38 }
button.urgent, button.urgent:hover:enabled { background: var(--brass); color: var(--ink) }

/* Four buttons in a row would leave the guide's text too little. */
@media (min-width: 901px) and (max-width: 1239px) {
  .tools { display: grid; grid-template-columns: 1fr 1fr }
}

@media (max-width: 900px) {
  button { flex: 1; min-width: max-content; min-height: 32px; padding: 0 4px }
}

/* On most phones there's only room for the words, which a touch screen would make larger. */
@media (max-width: 429px), (max-width: 839px) and (orientation: landscape) {
  .tools { gap: 4px }
  button { min-width: min-content; font-size: 14px; line-height: 14px; white-space: normal }
  button :global(svg) { display: none }
}
