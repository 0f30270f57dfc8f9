.encore {
  width: 1.6rem;
  height: 1.6rem;
  min-height: 0;
  padding: 0;
  border: 0;
  border-radius: 50%;
  background: none;
  color: var(--sea);
  font-size: 0.75rem;
}

.encore:hover { background: var(--shell) }
.encore.requested { background: var(--red); color: var(--shell) }
