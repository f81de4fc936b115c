.chip-swatch {
  display: inline-block;
  width: 1.75rem;
  height: 1.1rem;
  margin-inline-end: 0.5rem;
  vertical-align: middle;
  border-radius: 3px;
}
