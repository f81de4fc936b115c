.page {
  min-height: 100dvh;
  display: flex;
  flex-direction: column;
}

main {
  display: grid;
  grid-template-columns: minmax(0, 1fr);
  gap: 0.9rem;
  padding: 0.9rem var(--gutter) 2rem;
}
