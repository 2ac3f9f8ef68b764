import widgets/toasts
import widgets/tooltips
import ./art/easel { BrowserEasel, Easel }
import ./controls
import ./game
import ./play/shift { Shift }
import ./rules/chronicle { Chronicle }
import ./saving
import ./sound
import ./views/evening { Evening }
import ./views/stage { Stage }

with Easel = BrowserEasel {}

// Nothing on the page can go round the claims of the functions that record a deed and a visit.
claim never uses Chronicle.add_incident except [Shift.record]
claim never uses Chronicle.add_visit except [Shift.end_visit]

// Nor can anything else write over the saved game.
claim never uses Storage.set except [saving.add_day, saving.start_game, sound.toggle]

view Page() {
  <main class="dark" on.keydown={controls.key_down(event)} on.keyup={controls.key_up(event)}>
    if game.phase == :evening {
      // Another tab may change the game, and the key then starts this screen afresh.
      <Evening key={game.progress} progress={game.progress} morning={game.morning}/>
    } else {
      <Stage/>
    }
    <saving.Watch has_notice={game.phase == :title}/>
    <toasts.ToastList/>
    <tooltips.Tooltips/>
  </main>
}
