dl {
  display: grid;
  grid-template-columns: repeat(auto-fit, minmax(9rem, 1fr));
  gap: 0.5rem 0.9rem;
  margin: 0;
  padding: 0.45rem 0;
  border-top: 1px solid var(--rule);
}

dl > div { display: block }
dt { color: var(--red); font-size: 0.74rem; font-weight: 700; letter-spacing: 0.1em; text-transform: uppercase }
dd { margin: 0; font-size: 0.85rem; line-height: 1.22 }

@container (width < 480px) {
  dl { grid-template-columns: 1fr }
}
