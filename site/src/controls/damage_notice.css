/* It hangs over the sky, so that no control moves when it goes. */
.alert { position: absolute; top: 8px; left: 8px; display: flex; align-items: center; gap: 12px; max-width: calc(100% - 16px); padding: 6px 6px 6px 12px; background: var(--card); box-shadow: 0 2px 8px #0004 }
button { flex: none }
