import widgets/toasts
import widgets/tooltips
import ./art/easel { BrowserEasel, Easel }
import ./controls
import ./game
import ./views/evening { Evening }
import ./views/stage { Stage }

with Easel = BrowserEasel {}

view Page() {
  <main class="dark" on.keydown={controls.key_down(event)} on.keyup={controls.key_up(event)}>
    if game.phase == :evening { <Evening progress={game.progress}/> } else { <Stage/> }
    <toasts.ToastList/>
    <tooltips.Tooltips/>
  </main>
}
