/* The stage is as large as fits in the window, and its controls lie over the top and the bottom. */
.stage {
  --notice-height: 0rem;
  container-type: inline-size;
  display: grid;
  grid-template: "notice" auto "top" auto "middle" 1fr "bottom" auto / minmax(0, 1fr);
  width: min(100%, (100dvh - var(--notice-height)) * 16 / 9);
  margin: auto;
}

/* A notice has a row of its own above the reef, so that it covers nothing. */
.with-notice { --notice-height: 2.5rem }

canvas { grid-area: top / 1 / bottom / -1; touch-action: none; user-select: none; cursor: crosshair }

@media (orientation: portrait) {
  canvas { grid-area: middle }
}
