.evening {
  display: grid;
  grid-template-columns: minmax(0, 1fr);
  align-content: start;
  gap: 0.9rem;
  width: min(100%, 82rem);
  margin-inline: auto;
  padding: 1.1rem 1rem 2rem;
}

.spread { display: grid; grid-template-columns: minmax(0, 1fr); gap: 0.9rem }
aside { padding: 0.7rem 0.9rem; border-radius: 0.9rem; background: var(--card) }
.panel { display: block; margin: 0; padding: 0.7rem 0 0 }

@media (min-width: 60rem) {
  .spread { grid-template-columns: minmax(0, 5fr) minmax(0, 3fr) }

  /* The map sets the height, and a long story scrolls beside it. */
  aside { contain: size; overflow-y: auto }
}
