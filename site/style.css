@import "stet/look";

@palette { color: #3d6b45; gray: warm }

:root {
  --font-size: 14px;
  --font-serif: "Iowan Old Style", "Palatino Linotype", Palatino, Georgia, "Liberation Serif", serif;
  --font-heading: var(--font-serif);
  --radius: 6px;

  --table: light-dark(#efebe0, #171815);
  --manila: light-dark(#e4d5ac, #322e22);
  --manila-edge: light-dark(#cbb883, #4d4631);

  /* A sheet is paper in the dark too. Herbaria keep their types in red-edged covers. */
  --paper: light-dark(#fbf6e7, #e9e2cc);
  --paper-ink: #3b3526;
  --type-red: #a8322a;
}

/* Botanical names are always in italics. */
i {
  font-family: var(--font-serif);
  font-size: 1.12em;
}
