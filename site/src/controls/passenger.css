.passenger { width: 100%; height: var(--cell); border-radius: 6px; background: #39445f }
.passenger.porter { grid-column: span 2 }
