.summary { display: flex; flex-wrap: wrap; align-items: center; gap: 0.6rem }
hgroup { flex: 1 1 24rem }
h1 { font-size: 2.3rem; line-height: 1.15; outline: none }
strong { color: var(--foreground) }
.primary { height: auto; padding: 0.7rem 1.4rem; font-size: 1.05rem }

/* The buttons appear where the reef was, so at first they take no clicks. */
.settling button, .settling :global(.cards) { pointer-events: none }

/* The cards come before the buttons that act on them, but have a row of their own. */
.summary > :global(.cards) { flex: 1 0 100%; order: 1 }

/* On a phone the heading gives way, so that the cards and the start button fit on one screen. */
@media (width < 60rem), (height < 30rem) {
  .choosing hgroup { flex-basis: 14rem }
  .choosing h1 { font-size: 1.5rem }
  .choosing hgroup p { margin: 0; font-size: 0.8rem; line-height: 1.3 }
  .choosing .primary { padding: 0.5rem 1rem }
}

@media (width < 35rem) and (orientation: portrait) {
  .summary > :global(.cards) { order: 0 }
  .choosing .primary { flex: 1 }
}

.figures {
  display: grid;
  grid-template-columns: repeat(auto-fit, minmax(6.6rem, 1fr));
  gap: 0.6rem;
  margin: 0;
}

.figures div { padding: 0.45rem 0.7rem; border-radius: 0.7rem; background: var(--card) }
dt { color: var(--muted-foreground); font-size: 0.75rem }
dd { margin: 0; font-size: 1.3rem; font-weight: 600 }
