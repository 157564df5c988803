.field {
  display: flex;
  align-items: center;
  justify-content: space-between;
  gap: 0.75rem;
  font-weight: 600;
}

.news {
  container-type: inline-size;
  display: grid;
  grid-template-columns: 3.25rem 1fr;
  grid-template-rows: auto 1fr auto;
  gap: 0.1rem 0.6rem;
}

.news :global(svg) { grid-row: span 2; }

h2, p { margin: 0; }

h2 {
  font-size: 1.15rem;
  line-height: 1.4375rem;
}

/* The longest heading shrinks to fit one line beside the portrait. */
h2.long { font-size: min(1.15rem, (100cqw - 3.85rem) / 14.75); }

/* The lines keep their height, so the buttons below stay put from turn to turn. */
.latest {
  min-height: 2lh;
  color: var(--muted-foreground);
}

.verdict {
  grid-column: span 2;
  box-sizing: content-box;
  align-content: center;
  min-height: 3lh;
  margin-top: 0.3rem;
  padding: 0.3rem 0.7rem;
  border-radius: var(--radius);
  background: light-dark(#e6f1d2, #2c3a20);
  font-size: 0.85rem;
}

.verdict.trapped {
  background: #5b2a7a;
  color: #fff;
}

.verdict.drawn { background: var(--muted); }

.reminder { display: block; }

/* This matches the ring of a step into a trap. */
.risky {
  border: 1px dashed;
  color: light-dark(#b32217, #ff9d92);
}

dl {
  display: flex;
  justify-content: space-between;
}

dl div { display: block; }

dt {
  color: var(--muted-foreground);
  font-size: 0.8rem;
}

dd {
  margin: 0;
  font: 700 1.3rem / 1.7rem var(--font-heading);
}

.basket, .spare {
  display: block;
  height: 1.7rem;
}

.basket { width: 7.25rem; }

.spare { width: 1.7rem; }

.gone {
  opacity: 0.18;
  transition: opacity 0.4s;
}

.buttons > :global([aria-pressed="true"]) {
  background: var(--primary);
  color: var(--primary-foreground);
}

/* Five buttons take two rows, so that a phone still shows them with the map. */
.buttons { grid-template-columns: repeat(6, 1fr); }
.buttons > :global(*) { grid-column: span 2; }
.buttons > :global(:nth-child(n + 4)) { grid-column: span 3; }

/* A sideways phone shows the buttons first, where the status can't push them about as it wraps. */
@container sideways (width > 0) {
  .card { order: 1; }
  .basket { width: 5.5rem; }
  dd { font-size: 1.1rem; }
}
