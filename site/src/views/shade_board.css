.shade-board {
  display: grid;
  grid-template-columns: minmax(0, 1fr) 13.5rem;
  gap: 1rem;
}

/* The bands wrap. If they scrolled behind the pile, a hidden one could catch a card meant for it. */
.bands {
  display: grid;
  grid-template-columns: repeat(auto-fill, minmax(11.5rem, 1fr));
  gap: 0.9rem 0.6rem;
}

.bands > .empty { grid-column: 1 / -1 }

aside {
  position: sticky;
  top: 0.75rem;
  max-height: calc(100dvh - 1.5rem);
  display: flex;
  flex-direction: column;
  gap: 0.6rem;
}

section {
  display: flex;
  flex-direction: column;
  border-radius: var(--radius);
}

.band { background: var(--tray) }

/* A band's rolls side by side, in their order, as a lab would lay out its swatches. */
.taper {
  display: flex;
  height: 3.25rem;
  overflow: hidden;
  border-radius: var(--radius) var(--radius) 0 0;
}

.taper span { flex: 1 }

header {
  position: relative;
  padding: 0.5rem 0.65rem 0.15rem;
}

header .badge {
  position: absolute;
  inset: 0.65rem 0.5rem auto auto;
}

footer {
  display: flex;
  gap: 0.25rem;
  padding: 0.1rem 0.4rem 0.4rem;
}

.accept { flex: 1 }

h2 {
  margin: 0;
  font-size: 1.2rem;
}

header p {
  margin: 0;
  font-size: 0.8125rem;
}

.widest { color: var(--muted-foreground) }

.verdict {
  overflow: hidden;
  font-weight: 600;
  text-overflow: ellipsis;
  white-space: nowrap;
  color: var(--bad);
}

.welcoming .verdict { color: var(--good) }

.welcoming { background: color-mix(in srgb, var(--good) 14%, var(--tray)) }

.refusing { background: color-mix(in srgb, var(--bad) 6%, var(--tray)) }

/* The steps between neighbors are out of date while a card is in the air. */
.dragging :global(.step) { visibility: hidden }

.pile {
  flex: 1;
  min-height: 0;
  background: light-dark(#dedede, #0b0b0b);
}

.new-band {
  position: relative;
  border: 1.5px dashed var(--input);
}

.new-band h2 {
  position: absolute;
  inset: 0;
  display: grid;
  place-content: center;
  font: 500 0.875rem var(--font-sans);
  color: var(--muted-foreground);
}

/* Its borders are clear, since they only extend it toward a dragged card (drag_aim.stet). */
.cards {
  position: relative;
  box-sizing: content-box;
  flex: 1;
  display: flex;
  flex-direction: column;
  gap: 0.4rem;
  min-height: 3.1rem;
  max-height: max(22.7rem, 100dvh - 24.8rem);
  margin: 0;
  padding: 0.4rem;
  border: 0 solid transparent;
  overflow-y: auto;
  scrollbar-width: thin;
}

.pile .cards { max-height: none }

.cards :global(.sortable-row) {
  flex: none;
  gap: 0;
  padding: 0;
  background: var(--ticket);
  border: 1px solid var(--border);
  border-radius: 6px;
}

.cards :global(.sortable-row:has(.flagged)) {
  border-color: var(--bad);
  box-shadow: 0 0 0 1px var(--bad);
}

.cards :global(.sortable-handle) {
  order: 1;
  box-sizing: border-box;
  min-width: 0;
  width: 1.5rem;
  padding-inline: 7px;
  opacity: 0.6;
}

@media (width < 44rem) {
  .shade-board { grid-template-columns: minmax(0, 1fr) }

  .bands:has(.band) {
    grid-template-columns: none;
    grid-auto-flow: column;
    grid-auto-columns: 11.75rem;
    overflow-x: auto;
  }

  aside { position: static }
}
