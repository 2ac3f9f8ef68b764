// The buttons in the corner of the reef.
import icons { Icon }
import ../game

// A press doesn't take the focus, since Space is for nipping.
pub view Toolbar() {
  <div class="toolbar" on.mousedown.prevent={}>
    <button
      class="icon"
      aria-label="Pause"
      data-tip="Pause, and how to play"
      data-tip-keys="P"
      on.click={game.pause()}
    >
      <Icon name={icons.pause}/>
    </button>
  </div>
}
