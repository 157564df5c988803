h2 {
  display: flex;
  flex: 1 auto;
  align-items: center;
  gap: 0.5rem;
  font-size: 1.25rem;
  font-style: italic;
}
