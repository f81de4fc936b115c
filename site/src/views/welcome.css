.hint {
  margin: 0;
  font-size: 0.875rem;
}

.welcome {
  display: grid;
  justify-items: center;
  gap: 0.75rem;
  max-width: 28rem;
  margin: 12dvh auto;
  text-align: center;
}

.welcome > * { margin: 0 }

img { width: 5rem }
