.keep { width: 2.9rem; padding: 0 }
.keep[aria-disabled="true"] { background: var(--sea); color: var(--paper); opacity: 1 }
