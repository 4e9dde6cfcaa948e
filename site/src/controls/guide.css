footer { grid-area: guide; display: flex; align-items: center; gap: 8px 16px; min-height: 68px; padding: 4px 20px 12px; background: #1b6089; color: #fff }
p { flex: 1; margin: 0; font-size: 16px; line-height: 1.35 }
.trouble { color: #ffe08a; font-weight: 600 }
