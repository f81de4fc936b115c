.paste {
  width: 46rem;
  max-width: calc(100vw - 1.5rem);
}

form {
  grid-template-columns: minmax(0, 1fr);
  max-width: none;
}

.source {
  display: grid;
  grid-template-columns: minmax(0, 1fr);
  justify-items: start;
  gap: 0.5rem;
}

h2, p { margin: 0 }

textarea {
  width: 100%;
  height: 9rem;
  field-sizing: fixed;
  font: 0.8125rem/1.5 ui-monospace, Menlo, Consolas, monospace;
  tab-size: 10;
}

fieldset {
  display: flex;
  flex-flow: row wrap;
  gap: 0.4rem 1.1rem;
}

.problems {
  max-height: 8rem;
  padding: 0.5rem 0.75rem;
  overflow: auto;
  border-inline-start: 3px solid var(--bad);
  background: color-mix(in srgb, var(--bad) 8%, transparent);
}

ul {
  margin: 0;
  padding: 0;
  list-style: none;
}
