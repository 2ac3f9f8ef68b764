.cards {
  display: grid;
  grid-template-columns: repeat(3, minmax(0, 1fr));
  gap: 0.6rem;
  min-width: 0;
  margin: 0;
  padding: 0;
  border: none;
}

legend { margin: 0 0 0.35rem; padding: 0; font-size: 0.9rem; font-weight: 400 }
.lost { color: var(--bad) }

/* The picture is beside the words, and the warning lies over it. */
.choice {
  display: grid;
  grid-template: repeat(4, auto) / minmax(0, 1fr) 10.5rem;
  align-items: center;
  gap: 0 0.8rem;
  margin: 0;
  padding: 0.45rem;
  border: 2px solid transparent;
  border-radius: 0.9rem;
  background: var(--card);
  font-size: 0.9rem;
  font-weight: 400;
  line-height: 1.4;
  cursor: pointer;
}

.choice:hover { border-color: var(--border) }
.choice.chosen { border-color: var(--primary); background: var(--accent) }
.choice:has(:focus-visible) { outline: 2px solid white; outline-offset: 2px }

.picture {
  grid-area: 1 / 1 / -1 / 2;
  height: 0;
  min-height: 100%;
  border-radius: 0.55rem;
  object-fit: cover;
  object-position: 50% 85%;
}

.name {
  display: flex;
  align-items: center;
  gap: 0.45em;
  font-size: 1.15em;
  font-weight: 600;
  white-space: nowrap;
}

.name input { flex: none; margin: 0; outline: none }
.name, .fact { grid-column: 2 }
.fact { color: var(--muted-foreground) }
.fact b { color: var(--foreground) }

.starve {
  grid-area: 1 / 1 / -1 / 2;
  place-self: center;
  padding: 0.15em 0.6em;
  border-radius: 0.8em;
  background: var(--bad);
  color: #2b0008;
  font-size: 0.95em;
  line-height: 1.25;
  text-align: center;
}

@media (width < 35rem) and (orientation: portrait) {
  .cards { grid-template-columns: minmax(0, 1fr); gap: 0.35rem }
  legend { font-size: 0.8rem }
  .choice { padding: 0.3rem; font-size: 0.85rem; line-height: 1.3 }
}

/* Three narrow cards have their pictures on top. */
@media (35rem <= width < 60rem), (width < 35rem) and (orientation: landscape) {
  .choice {
    grid-template: clamp(2.2rem, 100dvh - 16rem, 7rem) repeat(4, auto) / minmax(0, 1fr);
    padding: 0.3rem;
    font-size: 0.8rem;
    line-height: 1.3;
  }

  .picture, .starve { grid-area: 1 / 1 }
  .name, .fact { grid-column: 1; padding-inline: 0.2rem }
  .name { margin-top: 0.25rem }
}
