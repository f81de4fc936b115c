.roll-table {
  width: 100%;
  max-width: 54rem;
  margin-inline: auto;
  padding: 1rem 1.25rem;
  background: var(--background);
  border-radius: var(--radius);
}
