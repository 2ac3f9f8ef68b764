import ./controls
import ./views/stage { Stage }

view Page() {
  <main class="dark" on.keydown={controls.key_down(event)} on.keyup={controls.key_up(event)}>
    <Stage/>
  </main>
}
