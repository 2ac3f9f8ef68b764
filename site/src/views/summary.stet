// How the day went, and what comes next.
import widgets/dialog
import ../game
import ../play/card { Card }
import ../play/career { Career, points_per_regular }
import ../play/report
import ../rules/tide { Tide }
import ../rules/venue { Venue }
import ../saving
import ../wording
import ./cards { Cards }

action confirm_start_over() {
  skip if running

  // Another tab may save a game while the question is open, and the answer isn't about that one.
  given_up = copy game.morning
  detail = "The reef will forget you, and this game will be lost."
  if await dialog.confirm(
    "Start a new game?",
    detail: detail,
    accept: "Start over",
    is_destructive: true,
  ) {
    game.start_over(given_up)
  }
}

// `morning` is the game that the next day begins from. After starving, it lacks that day.
pub view Summary(progress: Career, morning: Career, edit venue: Venue) {
  live cards = card.cards_for(morning)

  <header
    class="summary"
    class.choosing={not @cards.is_empty()}
    class.settling={game.has_just_ended}
  >
    if progress.has_starved() {
      <Heading title="You starved on day {progress.days}">
        if progress.is_shunned() {
          "Too few fish still trust you. The map shows how you lost them."
        } else if @cards.any(it => it.venue == progress.latest_venue() and it.would_starve) {
          "No play could have fed you {wording.whereabouts(progress.latest_venue())}."
        } else {
          "Quicker picking might have saved you. So might a bite that nobody else could see."
        }
      </Heading>
      <Choice
        morning={morning}
        cards={@cards}
        venue={edit @venue}
        start="Try day {progress.days} again"
      />
    } else if progress.next_day() is some(day) {
      <Heading title={if day == 1 { "A new game" } else { "Dusk on day {progress.days}" }}>
        <strong>"Tomorrow: {Tide.on(day).title.lower_ascii()}. "</strong>
        {tide.forecast(Tide.on(day))}
        if @cards.is_empty() { " You'll burn {Tide.on(day).hunger}% of a belly." }
      </Heading>
      <Choice morning={morning} cards={@cards} venue={edit @venue} start="Start day {day}"/>
    } else {
      verdict = report.verdict(progress)
      <Heading title={verdict.title}>
        "{verdict.detail} "
        <strong>"You scored {progress.score()}: "</strong>
        "{progress.food_eaten()} for food, and {points_per_regular} for each fish that would return. "
        "Your best is {max(saving.best_score, progress.score())}."
      </Heading>
      <button class="primary" on.click={game.start_over(copy progress)}>"Play again"</button>
    }
  </header>
  <Figures progress={progress}/>
  <dialog.ConfirmDialog/>
}

view Choice(morning: Career, cards: List<Card>, edit venue: Venue, start: Str) {
  live is_lost = card.all_warn(cards)

  if not cards.is_empty() {
    <Cards morning={morning} cards={cards} chosen={edit @venue}/>
  }
  <button class={if @is_lost { "primary" } else { "ghost" }} on.click={confirm_start_over()}>
    "New game"
  </button>
  <button class={if @is_lost { "ghost" } else { "primary" }} on.click={game.start_day(@venue)}>
    {start}
  </button>
}

// The focus comes here and not to a button, so that a late nip with Space can't start the next day.
view Heading(title: Str, children: view()) {
  <hgroup>
    <h1 tabindex="-1" autofocus>{title}</h1>
    <p>children()</p>
  </hgroup>
}

view Figures(progress: Career) {
  live is_over = progress.next_day() is none
  live tally = report.tally(progress, if @is_over { 1 } else { progress.days })
  live period = if @is_over { "in all" } else { "today" }

  <dl class="figures">
    <div><dt>"Belly"</dt><dd>"{progress.belly.percent()}%"</dd></div>
    if progress.belly.reserve > 0 {
      <div><dt>"Reserve"</dt><dd>"{progress.belly.reserve_percent()}%"</dd></div>
    }
    <div><dt>"Parasites {@period}"</dt><dd>{@tally.parasites}</dd></div>
    <div><dt>"Left spotless"</dt><dd>"{@tally.spotless} of {@tally.clients}"</dd></div>
    <div><dt>"Bites {@period}"</dt><dd>{@tally.bites}</dd></div>
    <div><dt>"Bites witnessed"</dt><dd>{@tally.bites_seen}</dd></div>
    <div>
      <dt>"Would return"</dt>
      <dd>"{progress.regulars().size} of {progress.clientele().size}"</dd>
    </div>
  </dl>
}
