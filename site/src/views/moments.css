.flashback { border-radius: 0.6rem }

/* There's a tick for each incident, and a bite's is taller. */
.ticks {
  display: flex;
  justify-content: space-between;
  align-items: end;
  height: 1.1rem;
  margin: 0.6rem 6px 0;
}

.ticks i { flex: 0 1 4px; height: 50%; border-radius: 2px }
.ticks .bite { height: 100% }
.ticks .later { opacity: 0.3 }

input { width: 100%; margin: 0 }
.steps { --gap: 0.4rem; font-size: 0.8rem }
#when { flex: 1; line-height: 1.25 }
h2 { margin: 0.6rem 0 0.1rem; font-size: 1.3rem }
.account { margin: 0; padding: 0; list-style: none }
.account li { margin: 0 }
