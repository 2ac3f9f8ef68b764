// The buttons in the corner of the reef.
import icons { Icon }
import ../game
import ../sound

// A press doesn't take the focus, since Space is for nipping.
pub view Toolbar() {
  <div class="toolbar" on.mousedown.prevent={}>
    <button
      class="icon"
      aria-label="Mute"
      aria-pressed={sound.is_muted}
      data-tip="Mute"
      data-tip-keys="M"
      on.click={sound.toggle()}
    >
      <Icon name={if sound.is_muted { icons.volume_x } else { icons.volume_2 }}/>
    </button>
    <button
      class="icon"
      aria-label="Pause"
      data-tip="Pause, and how to play"
      data-tip-keys="P"
      on.click={game.pause()}
    >
      <Icon name={icons.pause}/>
    </button>
  </div>
}
