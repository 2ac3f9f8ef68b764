import browser
import ./art/brush
import ./art/cover
import ./art/scenery
import ./play/reef
import ./art/client
import ./play/body { Pose }
import ./rules/fish { Fish }

fn animate(canvas: HTMLCanvasElement) {
  loop {
    seconds = await Window.next_frame() / 1000.0
    pen = brush.prepare(canvas, reef.width, reef.height) else return
    scenery.draw_backdrop(pen, seconds)
    for rock in reef.rocks { cover.draw_rock(pen, rock) }
    for shoal in reef.shoals(:calm, seconds) { cover.draw_shoal(pen, shoal, seconds) }
    for i, fish in Fish.all {
      center = reef.at(180.0 + 310.0 * F64(i % 4), 130.0 + 200.0 * F64(i / 4))
      client.draw(pen, fish, Pose { center, scale: 0.62, stroke: seconds * 3.0 }, reef.station)
    }

    scenery.draw_foreground(pen, seconds)
  }
}

view Page() {
  <main class="dark">
    <div class="stage">
      <canvas role="img" aria-label="The reef" on.mount={await animate(element)}></canvas>
    </div>
  </main>
}
