p { margin: 0 }

.plots {
  display: grid;
  grid-template-columns: repeat(auto-fit, minmax(min(24rem, 100%), 1fr));
  gap: 1rem;
}

svg {
  width: 100%;
  max-height: 80dvh;
  padding: 0.75rem;
  background: var(--tray);
  border-radius: var(--radius);
}

text {
  font-size: 13px;
  text-anchor: middle;
  fill: var(--muted-foreground);
  pointer-events: none;
}

line { stroke: var(--border) }

.up { text-anchor: end }

.title { fill: var(--foreground) }

.tint-0 { --tint: light-dark(#a86a00, #f0b84d) }
.tint-1 { --tint: light-dark(#7b45b8, #c4a0f2) }
.tint-2 { --tint: light-dark(#13804f, #63d49c) }
.tint-3 { --tint: light-dark(#b8397f, #f291c4) }
.tint-4 { --tint: light-dark(#1a6fb5, #7dbcf2) }

polyline {
  fill: none;
  stroke-linecap: round;
  stroke-linejoin: round;
}

.halo {
  stroke: var(--tint);
  stroke-width: 32;
  opacity: 0.22;
}

.thread {
  stroke: var(--tint);
  stroke-width: 2;
}

.dot {
  stroke: var(--tray);
  stroke-width: 1.5;
  cursor: pointer;
}

.dot:hover { stroke: var(--foreground) }

.letter {
  font-size: 19px;
  font-weight: 700;
  fill: var(--tint);
}

.ring {
  fill: none;
  stroke: var(--bad);
  stroke-width: 1.5;
}

.stray { fill: var(--bad) }
