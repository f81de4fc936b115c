header {
  display: flex;
  flex-wrap: wrap;
  align-items: baseline;
  gap: 0 0.75rem;
}

h2 {
  margin: 0;
  font-size: 1rem;
}

ul {
  display: flex;
  flex-wrap: wrap;
  gap: 0.4rem;
  margin: 0.4rem 0 0;
  padding: 0;
  list-style: none;
}

li {
  display: flex;
  align-items: center;
  gap: 0.5rem;
  max-width: 100%;
  margin: 0;
  padding: 0.3rem 0.7rem 0.3rem 0.55rem;
  font-size: 0.8125rem;
  color: var(--good);
  background: var(--tray);
  border-radius: var(--radius);
  overflow-wrap: anywhere;
}

@media (width < 44rem) {
  li { flex: 1 1 9rem }
}

li.short { color: var(--bad) }

li.released {
  color: var(--held);
  background: var(--held-tint);
  box-shadow: inset 0 0 0 1px var(--held);
}

strong {
  display: block;
  font-weight: 500;
  color: var(--foreground);
}

small { color: inherit }
