/* It has a line to itself, above both sides of the packet. */
.slip { container-type: inline-size; display: flex; flex-basis: 100%; justify-content: center; margin-bottom: -1rem }

.slip > * {
  width: min(100%, 38rem);
  margin: 0;
  padding: 0.4rem 0.8rem;
  border-radius: 0.3rem;
  outline: 1px dashed var(--faded);
  outline-offset: -0.2rem;
  background: var(--paper);
  color: var(--ink);
}

.offer { display: grid; grid-template-columns: 9rem 1fr auto; align-items: center; gap: 0 0.4rem }
.offer p { display: grid; line-height: 1.1 }
.offer small { color: var(--faded); font-size: 0.8rem; font-style: italic }
.name { color: var(--red) }

@container (width < 480px) {
  .offer { grid-template-columns: 1fr auto }
  .offer .buttons { grid-area: 1 / 2 }
  .offer :global(.dots) { grid-column: 1 / 3 }
}
