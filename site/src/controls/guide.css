footer { grid-area: guide; display: flex; align-items: center; gap: 6px 16px; min-height: 80px; padding: 0 20px 14px; background: #1b6089; color: #fff }
p { flex: 1; margin: 0; font-size: 16px; line-height: 1.35 }
strong { color: #ffe08a }

/* The text keeps room for three lines, so that the buttons under it don't move. */
@media (max-width: 900px) {
  footer { flex-direction: column; align-items: stretch; gap: 2px; padding: 0 8px 6px }
  p { flex: none; min-height: 3lh; align-content: center; font-size: 14px; line-height: 16px }
}
