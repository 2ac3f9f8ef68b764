// Where pens come from. It's a port so that a test that doesn't look at the picture can refuse
// them, and play through a whole day without waiting for each frame to be painted.
import browser

pub port Easel {
  pen_for(canvas: HTMLCanvasElement) -> CanvasRenderingContext2D?
}

pub data BrowserEasel {}

pub BrowserEasel is Easel {
  fn pen_for(self, canvas: HTMLCanvasElement) -> CanvasRenderingContext2D? {
    canvas.get_context("2d")
  }
}
