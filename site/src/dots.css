svg { width: 100%; height: 2.2rem; overflow: visible }
.bare { fill: var(--rule) }
.note { fill: var(--crop); stroke: var(--crop-ink); stroke-width: 1.2 }

@container (width < 480px) {
  svg { height: 2.8rem }
}
