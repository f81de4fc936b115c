.orders {
  display: grid;
  grid-template-columns: minmax(0, 1fr);
  gap: 0.6rem;
  outline: none;
}

.orders > h2, p { margin: 0 }

.orders :global(.sortable-row) {
  gap: 0;
  background: var(--ticket);
}

.order {
  flex: 1;
  min-width: 0;
  display: flex;
  align-items: center;
  font-size: 0.875rem;
}

.order > div {
  flex: 1;
  min-width: 0;
  overflow-wrap: anywhere;
}

strong { margin-inline-end: 0.5rem }

.need {
  display: inline-block;
  font-size: 0.8125rem;
  color: var(--muted-foreground);
}

.outcome {
  font-size: 0.8125rem;
  color: var(--good);
}

.short .outcome { color: var(--bad) }

.orders :global(.sortable-row:has(.released)) {
  background: var(--held-tint);
  box-shadow: inset 4px 0 var(--held);
}

.released .outcome {
  font-weight: 600;
  color: var(--held);
}

.steps {
  display: flex;
  flex-wrap: wrap;
  gap: 0.3rem;
  margin-block: 0.3rem 0.15rem;
}

.cut-orders h2 { margin: 0.6rem 0 0 }

.cut-orders ul {
  margin: 0;
  padding: 0;
  list-style: none;
}

.cut-orders li {
  margin: 0.4rem 0 0;
  padding: 0.45rem 0.7rem;
  font-size: 0.875rem;
  background: var(--tray);
  border-radius: var(--radius);
  overflow-wrap: anywhere;
}

.cut-orders .badge { float: inline-end }

.used {
  font-size: 0.8125rem;
  color: var(--muted-foreground);
}

.steps > :first-child { min-width: 4.75rem }
