.screen {
  display: grid;
  grid-template-columns: minmax(0, 1fr);
  gap: 0.9rem;
  margin: 0;
  padding: 0;
}

.planning {
  display: grid;
  grid-template-columns: 26rem minmax(0, 1fr);
  align-items: start;
  gap: 1.5rem;
}

@media (width < 60rem) {
  .planning { grid-template-columns: minmax(0, 1fr) }
}
