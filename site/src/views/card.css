.roll {
  position: relative;
  flex: 1;
  min-width: 0;
  display: grid;
  grid-template-columns: 2.25rem minmax(0, 1fr);
  align-items: baseline;
  gap: 0 0.45rem;
  font-size: 0.8125rem;
}

.swatch {
  grid-row: 1 / 4;
  align-self: stretch;
  border-radius: 5px 0 0 5px;
}

.title {
  display: flex;
  flex-wrap: wrap;
  align-items: baseline;
  justify-content: space-between;
  gap: 0 0.4rem;
  padding-top: 0.3rem;
}

/* A long name wraps, since it's often the end that tells two rolls apart. */
.name {
  min-width: 0;
  max-width: 100%;
  font-weight: 600;
  text-align: start;
  white-space: normal;
  overflow-wrap: anywhere;
}

.name:hover { text-decoration: underline }

small {
  grid-column: 2;
  padding-bottom: 0.3rem;
  font-size: 0.6875rem;
  color: var(--muted-foreground);
}

.readings { white-space: nowrap }

/* The distance from the card above sits on the seam between the two. */
.step {
  position: absolute;
  grid-column: 1;
  top: -0.7rem;
  left: 50%;
  translate: -50%;
  padding: 0 0.25rem;
  font-size: 0.625rem;
  line-height: 0.9rem;
  color: var(--foreground);
  background: var(--tray);
  border-radius: 1rem;
}

.prospect {
  font-size: 0.75rem;
  line-height: 1.25;
  color: var(--good);
}

.prospect.hopeless { color: var(--bad) }

.holders {
  font-weight: 600;
  line-height: 1.25;
  color: var(--held);
  overflow-wrap: anywhere;
}
