.legend {
  display: grid;
  gap: 0.5rem;
  margin: 0;
  padding: 0;
  color: var(--muted-foreground);
  font-size: 0.85rem;
}

.legend li {
  display: grid;
  grid-template-columns: 3rem 1fr;
  align-items: center;
  gap: 0.6rem;
}

b { color: var(--foreground); }

.rules { width: 38rem; }

h2 { outline: none; }
