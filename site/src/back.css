dl {
  display: grid;
  grid-template-columns: repeat(auto-fit, minmax(9rem, 1fr));
  gap: 0.5rem 0.9rem;
  margin: 0;
  padding: 0.45rem 0;
  border-top: 1px solid var(--rule);
}

dl > div { display: block }

dt {
  color: var(--red);
  font-size: 0.74rem;
  font-weight: 700;
  letter-spacing: 0.1em;
  text-transform: uppercase;
}

dd { margin: 0; font-size: 0.85rem; line-height: 1.22 }

footer {
  display: flex;
  flex-wrap: wrap;
  justify-content: space-between;
  gap: 0.5rem;
  padding-top: 0.55rem;
  border-top: 1px solid var(--rule);
}

label {
  display: flex;
  align-items: center;
  gap: 0.4rem;
  margin: 0;
  font-size: 0.9rem;
  font-weight: 700;
}

footer :is(button, select) {
  width: auto;
  height: 2rem;
  min-height: 0;
  padding-block: 0;
  font-size: 0.9rem;
}

@container (width < 480px) {
  dl { grid-template-columns: 1fr }
}
