// What the player needs to know while a day is under way.
import ../game
import ../play/shift { cue_lifetime }
import ../rules/belly { most_reserve }
import ../rules/tide { last_day, ticks_per_day, ticks_per_second }
import ../wording

pub view Gauges() {
  live belly = game.attempt.today.belly.percent()
  live reserve = game.attempt.today.belly.reserve_percent()
  live refill_age = game.attempt.today.cues.first_where(cue => cue.event == :refilled)?.age
  live seconds_left = (ticks_per_day - game.attempt.today.ticks).ceil_div(ticks_per_second)
  live audience = wording.audience(game.attempt.today)
  live advice = wording.advice(game.attempt.today)

  <header class="gauges">
    <div class="gauge belly" class.low={@belly <= 25} class.refilling={@refill_age is not none}>
      <div class="meter">
        <span>"Belly"</span>
        <b id="belly">"{@belly}%"</b>
        <div class="bar">
          <div style.width="{@belly}%"></div>
          if @refill_age is some(age) { <Refill percent={@belly} age={age}/> }
        </div>
      </div>
      if @reserve > 0 {
        <div class="meter reserve">
          <span>"Reserve"</span>
          <b id="reserve">"{@reserve}%"</b>
          <div class="bar"><div style.width="{@reserve * 100 / most_reserve}%"></div></div>
        </div>
      }
    </div>
    <div class="gauge meter">
      <span id="day">"Day {game.attempt.today.day} of {last_day}"</span>
      <b id="daylight">"{@seconds_left} s"</b>
      <div class="bar">
        <div style.width="{@seconds_left * ticks_per_second * 100 / ticks_per_day}%"></div>
      </div>
    </div>
  </header>
  <footer class="remarks">
    <p id="advice" role="status">
      if @advice is some(words) { <span>{words}</span> }
    </p>
    <p id="audience">
      if @audience is some(words) { <span>{words}</span> }
    </p>
    <p class="turn muted">"Turn your screen sideways for a larger reef."</p>
  </footer>
}

// The reserve slides from its end of the gauge into the belly, and then fades. It goes by the
// game's clock, so it waits for a pause.
view Refill(percent: Int, age: Int) {
  live progress = F64(age) / F64(cue_lifetime)

  <div
    class="refill"
    style.width="{percent}%"
    style.left="{F64(100 - percent) * max(1.0 - 2.0 * @progress, 0.0)}%"
    style.opacity="{min(2.0 - 2.0 * @progress, 1.0)}"
  ></div>
}
