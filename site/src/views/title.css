.notice {
  grid-area: notice;
  display: grid;
  place-items: center;
  min-height: var(--notice-height);
  margin: 0;
  padding: 0.25rem 1rem;
  background: #ffe08a;
  color: #2b1d00;
  font-size: max(0.8rem, 1.3cqw);
  line-height: 1.25;
  text-align: center;
}

.masthead {
  grid-area: top;
  padding: 2.5cqw 1rem 1rem;
  text-align: center;
  text-shadow: 0 2px 14px #06345a;
}

h1 { font-size: max(1.9rem, 5.4cqw); line-height: 1.1; color: white }

.masthead p {
  display: inline-block;
  padding: 0.15em 1em;
  border-radius: 1em;
  background: #06345ad9;
  color: white;
  font-size: max(0.8rem, 1.45cqw);
}

.briefing {
  grid-area: bottom;
  display: grid;
  grid-template-columns: 1fr 1fr 1fr auto;
  align-items: center;
  gap: max(0.7rem, 2cqw);
  margin: 1.5cqw;
  padding: max(0.6rem, 1.4cqw) max(0.9rem, 2cqw);
  border-radius: 1rem;
  background: var(--glass);
  font-size: max(0.7rem, 1.17cqw);
  line-height: 1.35;
}

.briefing p { margin: 0; align-self: start }
strong { display: block; font-size: 1.12em }
.parasite { color: #ff8fab }
.slime { color: #ffd23f }
.sight { color: #8fe3ff }
button { height: auto; padding: 0.9em 1.3em; font-size: 1.15em }

@media (orientation: portrait) {
  .briefing { grid-template-columns: 1fr; font-size: 0.95rem }

  /* The button has the focus, and a small phone would scroll the notice away to reach it. */
  .notice ~ .briefing button { order: -1 }
}
