.stop { display: flex; align-items: center; gap: 4px }
.stop b { width: 18px; border-radius: 50%; background: var(--terrace); box-shadow: 0 0 0 1px #0003; color: var(--ink); font-size: 12px; line-height: 18px; text-align: center }
