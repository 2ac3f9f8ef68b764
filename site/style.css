@import "stet/look";

@palette { color: #19b6d2 }

body { background: #061c2e }

/* The stage is as large as fits in the window. */
.stage {
  position: relative;
  width: min(100%, 100dvh * 16 / 9);
  margin: auto;
}

canvas { display: block; width: 100% }
#reef { touch-action: none; cursor: crosshair }
