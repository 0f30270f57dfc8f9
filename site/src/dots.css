svg { width: 100%; overflow: visible }
.bare { fill: var(--rule) }

.dots { height: 2.2rem }
.note { fill: var(--crop); stroke: var(--crop-ink); stroke-width: 1.2 }

@container (width < 480px) {
  .dots { height: 2.8rem }
}
