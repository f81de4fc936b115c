form {
  display: grid;
  grid-template-columns: minmax(0, 1fr) minmax(0, 1fr) auto;
  align-items: end;
  gap: 0.6rem;
}

.whole {
  grid-column: 1 / -1;
  margin: 0;
}

input { width: 100% }

input:user-invalid { border-color: var(--bad) }

.buttons {
  display: flex;
  gap: 0.4rem;
}
