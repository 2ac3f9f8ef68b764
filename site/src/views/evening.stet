// The screen between two days, and after the last.
import ../game
import ../play/career { Career }
import ../rules/tide { Tide }

pub view Evening(progress: Career) {
  <div class="evening">
    <header>
      <h1>"Dusk on day {progress.days}"</h1>
      if progress.has_starved() {
        <button class="primary" on.click={game.start_day()}>"Try day {progress.days} again"</button>
      } else if progress.next_day() is some(day) {
        <p>{tide.forecast(Tide.on(day))}</p>
        <button class="primary" on.click={game.start_day()}>"Start day {day}"</button>
      } else {
        <button class="primary" on.click={game.start_over()}>"Play again"</button>
      }
    </header>
  </div>
}
