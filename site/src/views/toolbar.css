.toolbar {
  grid-area: top;
  place-self: start end;
  display: flex;
  gap: 0.4rem;
  padding: max(0.5rem, 0.9cqw);
}

button { border: none; background: var(--glass) }
