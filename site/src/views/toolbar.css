.toolbar, .tolerance {
  display: flex;
  align-items: center;
  gap: 0.6rem;
}

.toolbar { flex-wrap: wrap }

.tolerance { flex: 0 1 24rem }

label {
  margin: 0;
  white-space: nowrap;
}

[type="range"] {
  flex: 1;
  min-width: 0;
}

#limit {
  width: 4.25rem;
  font-weight: 600;
  text-align: center;
}

#limit:invalid { border-color: var(--bad) }

select { width: auto }

.magnify { margin-inline-start: auto }

@media (width < 44rem) {
  .tolerance { flex-basis: 100% }

  .magnify { margin: 0 }
}
