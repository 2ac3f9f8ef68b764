.summary { display: flex; flex-wrap: wrap; align-items: center; gap: 0.6rem }
hgroup { flex: 1 1 24rem }
h1 { font-size: 2.3rem; line-height: 1.15; outline: none }
strong { color: var(--foreground) }
.primary { height: auto; padding: 0.7rem 1.4rem; font-size: 1.05rem }

/* The buttons appear where the reef was, so at first they take no clicks. */
.settling button { pointer-events: none }

.figures {
  display: grid;
  grid-template-columns: repeat(auto-fit, minmax(6.6rem, 1fr));
  gap: 0.6rem;
  margin: 0;
}

.figures div { padding: 0.45rem 0.7rem; border-radius: 0.7rem; background: var(--card) }
dt { color: var(--muted-foreground); font-size: 0.75rem }
dd { margin: 0; font-size: 1.3rem; font-weight: 600 }
