@import "stet/look";

@palette { color: #b4501e; gray: warm }

:root {
  --font-heading: "Iowan Old Style", "Palatino Linotype", Palatino, Georgia, "Liberation Serif", serif;
  --radius: 10px;
  --background: light-dark(#faf2df, #221c17);
  --card: light-dark(#fffdf7, #2d261f);
  --muted: light-dark(#f3e8cd, #342c24);
  --secondary: var(--muted);
}

@media (prefers-reduced-motion: reduce) {
  *, ::before {
    animation: none !important;
    transition: none !important;
  }
}

.buttons {
  display: grid;
  grid-template-columns: 1fr 1fr;
  gap: 0.5rem;
}
