figure {
  container-type: inline-size;
  margin: 0;
  border-radius: 0.9rem;
  background: var(--card);
  overflow: hidden;
}

.chart { position: relative; width: 100cqw }

/* A fish's button covers its portrait, and has its name below that. */
.home {
  position: absolute;
  width: 9.6cqw;
  height: 9.6cqw;
  min-height: 0;
  translate: -50% -50%;
  border-radius: 50%;
  background: none;
  cursor: pointer;
}

.home:hover, .home[aria-pressed="true"] { outline: 2px solid white; outline-offset: 2px }

.home span {
  position: absolute;
  top: 96%;
  left: 50%;
  translate: -50%;
  padding: 0 0.6em;
  border-radius: 1em;
  background: var(--glass);
  font-size: max(0.62rem, 1.7cqw);
  white-space: nowrap;
}

figcaption {
  display: flex;
  flex-wrap: wrap;
  gap: 0.2rem 1rem;
  margin: 0;
  padding: 0.55rem 0.9rem;
  font-size: 0.8rem;
}

figcaption span { display: inline-flex; align-items: center; gap: 0.35rem }
.felt { width: 1.5rem; border-top: 3px solid }
.seen { width: 1.5rem; border-top: 2px dashed }
.stance { width: 0.85rem; height: 0.85rem; border: 3px solid; border-radius: 50% }
.gained { color: var(--good) }
.lost { color: var(--bad) }

/* On a small map, the zoom buttons need a strip of their own. */
@container (max-width: 36rem) {
  .chart { margin-bottom: 2.8rem }
}
