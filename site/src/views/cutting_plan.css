.cutting-plan {
  display: grid;
  grid-template-columns: minmax(0, 1fr);
  gap: 0.6rem;
}

article {
  padding: 0.55rem 0.9rem 0.7rem;
  background: var(--tray);
  border-radius: var(--radius);
  break-inside: avoid;
}

header {
  display: flex;
  align-items: baseline;
  justify-content: space-between;
  margin-bottom: 0.3rem;
}

h3, p { margin: 0 }

p {
  font-size: 0.8125rem;
  color: var(--muted-foreground);
  overflow-wrap: anywhere;
}

strong { color: var(--foreground) }

.ribbon { display: flex }

.ribbon > div, .stretches > div {
  flex: none;
  display: grid;
  place-items: center;
  overflow: hidden;
}

span {
  max-width: 100%;
  padding-inline: 0.3rem;
  overflow: hidden;
  font-size: 0.75rem;
  text-overflow: ellipsis;
  white-space: nowrap;
}

.ribbon > div {
  container-type: inline-size;
  height: 2.25rem;
  box-shadow: inset -1px 0 var(--tray);
}

/* A name is on a paper ticket, so that it can be read on any color. */
.ribbon span {
  font-size: 0.6875rem;
  color: #222;
  background: #fffd;
  border-radius: 2px;
}

@container (width < 2.75rem) {
  .ribbon span { display: none }
}

/* An order is drawn as a length of tape measure. */
.stretches {
  position: relative;
  height: 1.4rem;
  margin: 3px 0 0.35rem;
}

.stretches > div {
  position: absolute;
  height: 100%;
  font-weight: 600;
  color: #33280a;
  background: repeating-linear-gradient(90deg, #33280a99 0 1px, #0000 1px 8px) top / 100% 3px no-repeat, #f4d46b;
  box-shadow: inset -2px 0 var(--tray);
  print-color-adjust: exact;
}

.stretches > .released {
  color: var(--ticket);
  background: var(--held);
}

.released :global(svg) {
  width: 0.75rem;
  height: 0.75rem;
  margin-inline-end: 0.25rem;
  vertical-align: -0.1em;
}

.released strong { color: var(--held) }
