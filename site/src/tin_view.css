.tin { margin-bottom: 0.5rem; padding-top: 0.5rem; border-top: 1px solid var(--rule) }
.hint { margin-bottom: 0.35rem; color: var(--faded); font-size: 0.85rem; font-style: italic }

ul { margin: 0; padding: 0; border: 1px solid var(--sea); list-style: none }

li {
  display: grid;
  grid-template-columns: 8.4rem 1fr auto;
  align-items: center;
  margin: 0;
  padding: 0.15rem 0.4rem;
}

li + li { border-top: 1px solid #c3af8599 }
.title { display: grid; font-size: 0.86rem; line-height: 1.05; white-space: nowrap }
.title small { font-size: 0.72rem; font-style: italic }
.waiting { color: var(--red); font-weight: 700 }

@container (width < 480px) {
  li { grid-template-columns: 1fr; padding: 0.4rem }
  .title { display: flex; justify-content: space-between; font-size: 0.95rem }
  .buttons .action { flex: 1 }
}
