/* The stage is as large as fits in the window, and its controls lie over the top and the bottom. */
.stage {
  container-type: inline-size;
  display: grid;
  grid-template: "top" auto "middle" 1fr "bottom" auto / minmax(0, 1fr);
  width: min(100%, 100dvh * 16 / 9);
  margin: auto;
}

canvas { grid-area: 1 / 1 / -1 / -1; touch-action: none; user-select: none; cursor: crosshair }

@media (orientation: portrait) {
  canvas { grid-area: middle }
}
