.size { display: grid; grid-template-columns: 1fr 1fr; gap: 0.75rem }
.size select, .tilt input { width: 100%; min-width: 0 }

.tilt { display: grid; grid-template-columns: 1fr 5rem; align-items: center; gap: 0.75rem }
.beam { fill: none; stroke: var(--foreground); stroke-width: 1.5 }
.glass { fill: var(--primary); fill-opacity: 0.4; stroke: var(--primary) }
