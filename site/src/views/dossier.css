h2 { margin: 0; font-size: 1.3rem }

h3 {
  margin: 0.8rem 0 0.2rem;
  color: var(--muted-foreground);
  font-size: 0.75rem;
  letter-spacing: 0.06em;
  text-transform: uppercase;
}

p, li { margin: 0 }
ul { margin: 0; padding: 0; list-style: none }

button {
  display: grid;
  align-items: baseline;
  grid-template-columns: 1fr 2rem 3rem;
  width: 100%;
  padding: 0.25rem 0;
  border-top: 1px solid var(--border);
  border-radius: 0;
  text-align: start;
}

button:hover { background: var(--accent) }
b, small { text-align: end }
