header {
  display: flex;
  align-items: center;
  gap: 0.25rem;
  padding: 0 var(--gutter);
  background: var(--tray);
  border-bottom: 1px solid var(--border);
}

h1 {
  display: flex;
  align-items: center;
  gap: 0.6rem;
  margin: 0 2rem 0 0;
  font-size: 1.45rem;
  white-space: nowrap;
}

h1 img { width: 1.6rem }

nav {
  flex: 1;
  min-width: 0;
}

nav :global([role="tablist"]) {
  border: 0;
  box-shadow: none;
}

nav :global([role="tab"]) { height: 3.25rem }
