// A canvas that's painted only when it has to be. Use it for any picture that isn't animated.
import browser
import ../art/brush { Pen }

// `draw` paints `subject` in the units of `width` and `height`. It's called when the canvas
// appears, when the subject changes, and after a reset of the browser's graphics has wiped it.
pub view Picture<T: Copy + Owned + Equal>(
  subject: T,
  draw: later nonblocking fn(Pen, T),
  width: F64,
  height: F64,
  ...canvas,
) {
  var canvas: HTMLCanvasElement? = none

  task follow_changes {
    restart on subject

    await next_draw()
    paint()
  }

  fn paint() {
    if @canvas is some(canvas) and brush.prepare(canvas, width, height) is some(pen) {
      draw(pen, subject)
    }
  }

  fn attach(element: HTMLCanvasElement) {
    @canvas = element
    element.on_contextrestored(_ => paint())
  }

  <canvas width={width} height={height} on.mount={attach(element)} .../>
}
