/* The reef can be nipped through these. */
.gauges, .remarks { pointer-events: none; user-select: none; font-size: max(0.75rem, 1.25cqw) }

.gauges { grid-area: top; display: flex; gap: 0.6em; padding: 0.7em 6.8rem 0.7em 0.7em }

.gauge {
  flex: 0 1 12em;
  padding: 0.4em 0.8em 0.65em;
  border-radius: 0.8em;
  background: var(--glass);
  font-variant-numeric: tabular-nums;
  white-space: nowrap;
  --fill: #ffe08a;
}

.meter { display: grid; grid-template-columns: 1fr auto; gap: 0.15em 0.5em }

/* The reserve shares this gauge and never makes it larger, so it covers nothing and moves nothing. */
.belly {
  container-type: inline-size;
  flex-basis: 21em;
  min-width: 7.6em;
  display: flex;
  gap: 0.6em;
  --fill: var(--good);
}

.belly .meter:first-child { flex: 1 }
.belly.low { --fill: var(--bad); outline: 2px solid var(--bad) }
.belly.refilling { outline: 2px solid var(--reserve) }

.reserve { min-width: 2.5em; color: var(--reserve); --fill: var(--reserve) }

/* As the gauge narrows, a plus sign stands for the reserve's name, and then the belly's goes too. */
@container (width < 14em) {
  .reserve { column-gap: 0 }
  .reserve span { font-size: 0 }
  .reserve b::before { content: "+" }
}

@container (width < 9em) {
  .belly:has(.reserve) .meter { column-gap: 0 }
  .belly:has(.reserve) span { font-size: 0 }
}

.bar {
  position: relative;
  grid-column: span 2;
  height: 0.55em;
  border-radius: 1em;
  background: #ffffff24;
  overflow: hidden;
}

.bar div { height: 100%; border-radius: 1em; background: var(--fill); transition: width 150ms }
.refill { position: absolute; top: 0; --fill: var(--reserve) }

.remarks {
  grid-area: bottom;
  display: grid;
  align-content: start;
  gap: 0.3em;
  padding: 0.7em;
  text-align: center;
}

.remarks p { margin: 0 }

.remarks span {
  display: inline-block;
  padding: 0.35em 1em;
  border-radius: 1em;
  background: var(--glass);
}

/* The rim sets the advice off from the Sandbar's sand. */
#advice span { background: #ffe08a; color: #2b1d00; box-shadow: inset 0 0 0 1.5px var(--glass) }
.turn { display: none }

@media (orientation: portrait) {
  /* A fixed height keeps the reef from jumping as the remarks come and go. */
  .remarks { height: 10rem; font-size: 0.9rem }
  .turn { display: block; order: -1 }
}

/* On a small reef there's room for just one remark under the client's name, so the advice goes
   between the gauges and the buttons. */
@media (orientation: landscape) {
  @container (width < 60rem) {
    .gauges { align-self: start; width: 50%; padding-right: 0.6em }
    .remarks { display: contents }
    #advice { grid-area: top; margin: 0.7em 6.3rem 0 50%; line-height: 1.25 }
    #audience { grid-area: bottom; margin: 0.5em }
  }
}
