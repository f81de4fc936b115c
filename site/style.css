@import "stet/look";

/* Color is judged against a neutral gray, as in a light booth, so the grays have no tint. */
@palette { color: #2f5a8a; gray: neutral }

:root {
  --radius: 8px;
  --font-heading: "Iowan Old Style", "Palatino Linotype", Palatino, Georgia, "Liberation Serif", serif;
  --booth: light-dark(#ececec, #161616);
  --tray: light-dark(#f8f8f8, #212121);
  --ticket: light-dark(#fff, #2d2d2d);
  --good: light-dark(#17703f, #6fd39a);
  --bad: light-dark(#b3261e, #ff9a8f);
  --held: light-dark(#6a2fa8, #cfa9f5);
  --held-tint: color-mix(in srgb, var(--held) 12%, var(--ticket));
  --gutter: clamp(0.75rem, 2vw, 1.75rem);

  /* The diagonal ribs of a twill, which go over any swatch. */
  --weave: repeating-linear-gradient(120deg, #ffffff12 0 1px, #00000012 1.5px 2.5px, #ffffff12 3px);
}

body {
  background: var(--booth);
  font-variant-numeric: tabular-nums;
}

/* The look's plain button is too close to the booth's gray to be seen on it. */
button.raised {
  background: var(--ticket);
  border: 1px solid var(--input);
}

:root:has(:modal) { overflow: hidden }

.fabric {
  background-image: var(--weave);
  print-color-adjust: exact;
}

/* This edge looks as if it was cut with pinking shears. */
.pinked {
  mask: conic-gradient(from -45deg at bottom, #0000, #000 1deg 89deg, #0000 90deg) 50% / 10px 100%;
}
