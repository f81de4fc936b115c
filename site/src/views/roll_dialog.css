.roll-dialog {
  width: 43rem;
  max-width: calc(100vw - 1.5rem);
}

header {
  display: flex;
  align-items: center;
  gap: 1rem;
}

hgroup {
  flex: 1;
  min-width: 0;
  overflow-wrap: anywhere;
}

h2, p { margin: 0 }

h2 { font-size: 1.4rem }

h3 {
  margin-bottom: 0;
  font-size: 0.875rem;
  font-weight: 500;
}

.swatch {
  width: 5rem;
  height: 3.5rem;
}

.fits {
  --shirt-width: 6rem;

  display: grid;
  grid-template-columns: repeat(auto-fit, minmax(7rem, 1fr));
  gap: 0.75rem 0.25rem;
  margin: 0.4rem 0 0.75rem;
  padding: 0.75rem 0.25rem;
  list-style: none;
  background: var(--booth);
  border-radius: var(--radius);
}

li {
  display: grid;
  grid-template-rows: auto auto 1fr 1.9rem;
  place-items: center;
  margin: 0;
  text-align: center;
  overflow-wrap: anywhere;
}

small { font-size: 0.75rem }

form {
  max-width: none;
  padding-top: 1rem;
  border-top: 1px solid var(--border);
}

.fields {
  display: grid;
  grid-template-columns: repeat(auto-fit, minmax(6rem, 1fr));
  gap: 0.6rem;
}

input { width: 100% }
