.orders {
  display: grid;
  grid-template-columns: minmax(0, 1fr);
  gap: 0.6rem;
  outline: none;
}

.orders > h2, p { margin: 0 }

.orders :global(.sortable-row) {
  gap: 0;
  background: var(--ticket);
}

.order {
  flex: 1;
  min-width: 0;
  display: flex;
  align-items: center;
  font-size: 0.875rem;
}

.order > div {
  flex: 1;
  min-width: 0;
  overflow-wrap: anywhere;
}

strong { margin-inline-end: 0.5rem }

.need {
  display: inline-block;
  font-size: 0.8125rem;
  color: var(--muted-foreground);
}

.outcome {
  font-size: 0.8125rem;
  color: var(--good);
}

.short .outcome { color: var(--bad) }
