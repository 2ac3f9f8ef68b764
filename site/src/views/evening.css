.evening {
  display: grid;
  grid-template-columns: minmax(0, 1fr);
  align-content: start;
  gap: 0.9rem;
  width: min(100%, 82rem);
  margin-inline: auto;
  padding: 1.1rem 1rem 2rem;
}
