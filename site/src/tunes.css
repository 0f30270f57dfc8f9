.tin { margin-bottom: 0.5rem; padding-top: 0.5rem; border-top: 1px solid var(--rule) }
.hint { color: var(--faded); font-size: 0.85rem; font-style: italic }

ul { margin: 0; padding: 0; border: 1px solid var(--sea); list-style: none }

li {
  display: grid;
  grid-template-columns: 8.4rem 1fr auto;
  align-items: center;
  margin: 0;
  padding: 0.15rem 0.4rem;
}

li + li { border-top: 1px solid #c3af8599 }
.buttons { display: flex; align-items: center; gap: 0.2rem }
.name { font-size: 0.86rem }

.keep { width: 2.9rem; height: 1.5rem; min-height: 0; padding: 0; font-size: 0.75rem }
.keep[aria-disabled="true"] { background: var(--sea); color: var(--paper); opacity: 1 }
