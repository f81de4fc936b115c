.page {
  min-height: 100dvh;
  display: flex;
  flex-direction: column;
}

.top {
  display: flex;
  align-items: center;
  gap: 0.25rem;
  padding: 0.6rem var(--gutter);
  background: var(--tray);
  border-bottom: 1px solid var(--border);
}

h1 {
  display: flex;
  align-items: center;
  gap: 0.6rem;
  margin: 0 auto 0 0;
  font-size: 1.45rem;
  white-space: nowrap;
}

h1 img { width: 1.6rem }

main {
  display: grid;
  grid-template-columns: minmax(0, 1fr);
  gap: 0.9rem;
  padding: 0.9rem var(--gutter) 2rem;
}
