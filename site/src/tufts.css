.barbs, .shaft { fill: none; stroke: var(--shell); stroke-linecap: round }
.barbs { stroke-width: 1.2; stroke-opacity: 0.8 }
.shaft { stroke-width: 2.2 }

.glow { fill: #fffbe3 }
.ripple { fill: none; stroke: var(--crop); stroke-width: 2.5 }

.cluster { fill: #c4ec7e; stroke: #4a7328; stroke-width: 1.1 }
.cluster.ripe { fill: var(--crop); stroke: var(--ink) }
