import browser
import ./art/brush
import ./art/cover
import ./art/scenery
import ./play/reef

fn animate(canvas: HTMLCanvasElement) {
  loop {
    seconds = await Window.next_frame() / 1000.0
    pen = brush.prepare(canvas, reef.width, reef.height) else return
    scenery.draw_backdrop(pen, seconds)
    for rock in reef.rocks { cover.draw_rock(pen, rock) }
    for shoal in reef.shoals(:calm, seconds) { cover.draw_shoal(pen, shoal, seconds) }
    scenery.draw_foreground(pen, seconds)
  }
}

view Page() {
  <main class="dark">
    <div class="stage">
      <canvas role="img" aria-label="The reef" on.mount={await animate(element)}></canvas>
    </div>
  </main>
}
