// The reef, with whatever is laid over it.
import browser
import ../art/brush
import ../art/scene
import ../controls
import ../game
import ../play/reef
import ../saving
import ./gauges { Gauges }
import ./help { Help }
import ./title { Title }
import ./toolbar { Toolbar }

fn animate(canvas: HTMLCanvasElement) {
  var still = scene.Still()
  loop {
    now = await Window.next_frame()
    pen = brush.prepare(canvas, reef.width, reef.height) else return
    still.fit(canvas, game.attempt.today.venue)
    scene.draw(pen, still, game.attempt.today, now / 1000.0)
  }
}

pub view Stage() {
  <div class="stage" class.with-notice={game.phase == :title and saving.is_unreadable}>
    <canvas
      id="reef"
      width="1280"
      height="720"
      role="img"
      aria-label="The reef"
      on.pointermove={controls.point(event)}
      on.pointerdown={controls.press(event)}
      on.mount={await animate(element)}
    ></canvas>
    if game.phase == :title {
      <Title/>
    } else {
      <Gauges/>
      <Toolbar/>
    }
    if game.phase == :paused { <Help/> }
  </div>
}
