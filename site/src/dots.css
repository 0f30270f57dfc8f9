svg { width: 100%; height: 1.9rem; overflow: visible }
.bare { fill: var(--rule) }
.note { fill: var(--crop); stroke: var(--crop-ink); stroke-width: 1.2 }
