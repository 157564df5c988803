/* The map is as wide as it can be while all of it stays on the screen. */
main {
  display: grid;
  grid-template-columns: minmax(0, max(34rem, (100dvh - 9.5rem) * 980 / 690)) 20.5rem;
  justify-content: center;
  align-items: start;
  gap: 1rem 1.5rem;
  padding: 1rem 1.5rem;
  outline: none;
}

header {
  grid-column: 1 / -1;
  display: flex;
  flex-wrap: wrap;
  align-items: baseline;
  gap: 0 min(1.25rem, 2vw);
}

h1 { font-size: clamp(1.5rem, 5vw, 2.2rem); }

h1 i {
  color: var(--primary-text);
  font-weight: 400;
}

header p {
  flex: 1 12rem;
  color: var(--muted-foreground);
}

@media (width < 56rem) {
  main {
    grid-template-columns: minmax(0, 1fr);
    gap: 0.6rem;
    padding: 0.5rem;
  }

  header p { display: none; }
  header .row { margin-left: auto; }

  /* The controls come straight after the map, so that both are on the screen together. */
  section { display: contents; }
  section :global(.signpost) { order: 1; }
}

/* On a sideways phone the map stays in view, and the rest scrolls in a column beside it, since a
   swipe on the map would draw. A phone that has a mouse is known by its width. */
@media (orientation: landscape) and (height < 32rem) and ((pointer: coarse) or (width < 60rem)) {
  main {
    grid-template-columns: minmax(0, calc((100svh - 1rem) * 980 / 690)) minmax(15rem, 1fr);
    gap: 0.25rem 0.75rem;
    padding: 0.5rem;
    font-size: 0.875rem;
  }

  section { display: contents; }

  section :global(.board) {
    position: sticky;
    top: 0.5rem;
    grid-area: 1 / 1 / span 3;
  }

  header, aside, section :global(.signpost) { grid-column: 2; }
  section :global(.signpost) { order: 1; }

  header { align-items: center; }
  header p, header .wide-only { display: none; }

  h1 {
    flex: 1;
    font-size: 1rem;
  }

  aside { container: sideways / inline-size; }
  aside, aside :global(.stack) { gap: 0.5rem; }
  aside :global(.card) { padding: 0.6rem; }
  aside :global(button) { padding-inline: 0.5rem; }
}
