.sharing { display: flex; grid-column: 1 / -1; align-items: center; gap: 0.3rem; padding: 0.2rem 0 }

.sharing input {
  flex: 1;
  min-width: 0;
  height: 1.7rem;
  min-height: 0;
  background: var(--shell);
  font-size: 0.8rem;
}
