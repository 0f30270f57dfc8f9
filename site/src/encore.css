.encore {
  width: 1.6rem;
  height: 1.6rem;
  min-height: 0;
  padding: 0;
  border: 0;
  border-radius: 50%;
  background: none;
  color: var(--sea);
  font-size: 0.75rem;
}

.encore:hover { background: var(--shell) }
.encore.requested { background: var(--red); color: var(--shell) }

/* It's as wide for Hear as for Stop, so its neighbors stay put. */
.primary { gap: 0.3rem; width: 4.8rem; height: 2rem; min-height: 0; padding: 0; font-size: 0.95rem }
