header {
  display: flex;
  align-items: center;
  gap: 0.25rem;
  padding: 0 var(--gutter);
  background: var(--tray);
  border-bottom: 1px solid var(--border);
}

h1 {
  display: flex;
  align-items: center;
  gap: 0.6rem;
  margin: 0 2rem 0 0;
  font-size: 1.45rem;
  white-space: nowrap;
}

h1 img { width: 1.6rem }

nav {
  flex: 1;
  min-width: 0;
}

nav :global([role="tablist"]) {
  border: 0;
  box-shadow: none;
}

nav :global([role="tab"]) { height: 3.25rem }

@media (width < 56rem) {
  header {
    flex-wrap: wrap;
    gap: 0;
    padding-top: 0.4rem;
  }

  h1 {
    flex: 1;
    gap: 0.35rem;
    margin: 0;
    font-size: 1.1rem;
  }

  h1 img { width: 1.2rem }

  nav {
    order: 1;
    flex-basis: 100%;
  }

  nav :global([role="tab"]) { height: 2.6rem }
}
