.roster {
  --background: var(--card);
  padding: 0.9rem;
  border-radius: 0.9rem;
  background: var(--card);
}

h2 { margin: 0; font-size: 1.3rem }
p { margin: 0 0 0.6rem }
