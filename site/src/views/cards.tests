import test_tabs { BrowserTab, becomes_true, css, wait }
import ../art/easel { Easel }
import ../driver { open_dusk, text_of }
import ../play/players { first_dusk }
import ../rules/fish { Fish }
import ../rules/samples { fed }

with test_tabs, Easel = driver.NoPaint {}

const first_figures = "9 | 90% | 95% | 5 | 50% | 57% | 9 | 126% | 133%"

fn chosen(tab: BrowserTab) -> Text {
  checked = Venue.all.filter(venue => tab.is_checked(css("input[value={venue.name}]")))
  expect checked.map(venue => venue.title).join(" | ") == text_of(tab, ".chosen .name")
  text_of(tab, ".chosen .name")
}

fn warned(tab: BrowserTab) -> Text { text_of(tab, ".choice:has(.starve) .name") }

test "dusk has a card for each place, in place of the forecast's figure" {
  tab = open_dusk(first_dusk())
  expect text_of(tab, ".choice:first-of-type > span")
    == "The Coral Head | 9 clients | Parasites fill 90% | The day burns 95%"
  expect text_of(tab, ".choice b") == first_figures
  expect chosen(tab) == "The Coral Head" and warned(tab) == ""
  expect text_of(tab, ".summary hgroup p")
    == "Tomorrow: a rising swell. Your clients will sway, so mind where you nip."
}

test "there's nothing to choose before day 1, or after day 5" {
  tab = open_dusk(first_dusk())
  expect tab.count(css(".choice")) == 3
  driver.save(tab, Career { ..Career(8), days: each(0, 5) })
  expect tab.count(css(".choice")) == 0
}

type Means = pointer | touch | keyboard

test "the day is spent at the place that was chosen, which starts out chosen at the next dusk" {
  set_time_limit(2m)
  means = each(Means.all)
  tab = open_dusk(first_dusk(), has_touch: means == :touch)
  match means {
    :pointer => tab.click(driver.card(:grotto))
    :touch => tab.tap(driver.card(:grotto))
    :keyboard => for key in ["tab", "right"] { tab.press(key) }
  }

  expect chosen(tab) == "The Grotto" and driver.saved_game(tab) == first_dusk()
  if means == :keyboard {
    for key in ["tab", "tab", "enter"] { tab.press(key) }
  } else {
    tab.click("Start day 2")
  }

  wait(76s)
  expect text_of(tab, "h1, .figures div:first-child dd") == "Dusk on day 2 | 28%"
  expect chosen(tab) == "The Grotto"
  tab.reload()
  tab.click("Continue your game")
  expect chosen(tab) == "The Grotto"
}

test "a place that warns can still be chosen" {
  tab = open_dusk(players.shunned(fed(22)))
  expect warned(tab) == "The Coral Head | The Sandbar"
  expect text_of(tab, ".starve") == "You'd starve here | You'd starve here"
  tab.click(driver.card(:sandbar))
  tab.click("Start day 3")
  wait(4s)
  expect text_of(tab, "#belly, #day") == "13% | Day 3 of 5"
}

test "if every card warns, the page says so, and the main button is for a new game" {
  tab = open_dusk(players.shunned(fed(22)))
  expect text_of(tab, "legend, .summary .primary")
    == "Choose a place for day 3. You start with 22% of a belly. | Start day 3"

  driver.save(tab, players.shunned(fed(21)))
  lost = "No place will feed you on day 3. You start with 21% of a belly. | New game"
  expect warned(tab) == "The Coral Head | The Grotto | The Sandbar"
  expect text_of(tab, "legend, .summary .primary") == lost

  tab.click("Start day 3")
  wait(14s)
  expect text_of(tab, "h1, legend, .summary .primary") == "You starved on day 3 | {lost}"
  tab.click("New game")
  tab.click("Start over")
  expect text_of(tab, "#belly, #day") == "70% | Day 1 of 5"
}

test "the cards count the reserve, and say so" {
  tab = open_dusk(players.shunned(fed(21, reserve: 1)))
  expect warned(tab) == "The Coral Head | The Sandbar"
  expect text_of(tab, "legend, .summary .primary")
    == "Choose a place for day 3. You start with 21% of a belly and 1% in reserve. | Start day 3"
}

test "a cleaner that starves isn't told that it might have lived, if its card warned" {
  (venue, advice) = each(
    (Venue.sandbar, "No play could have fed you at the Sandbar."),
    (Venue.grotto, "Quicker picking might have saved you."),
  )

  // Half of the fish shun the station, and the rest are wary.
  var saved = Career { ..Career(7), days: 3, belly: fed(1) }
  for fish in Fish.all {
    is_bitten = fish is :gus | :dot | :morag | :humbug | :pia | :zip
    saved.chronicle.add_incident(samples.incident(if is_bitten { :bit } else { :ignored }, fish))
  }

  tab = driver.start_day(saved, venue: venue)
  wait(3s)
  expect text_of(tab, ".summary hgroup p").starts_with(advice)
}

test "a cleaner that starves before it can nip anyone was warned, and isn't blamed" {
  tab = open_dusk(players.well_liked(fed(1)))
  expect warned(tab) == "The Sandbar"
  tab.click(driver.card(:sandbar))
  tab.click("Start day 3")
  wait(2s)
  expect text_of(tab, "h1, .summary hgroup p")
    == "You starved on day 3 | No play could have fed you at the Sandbar."
}

test "with a third of 1%, every card warns, and the main button is for a new game" {
  tab = open_dusk(players.well_liked(samples.with_crumbs(1500)))
  expect warned(tab) == "The Coral Head | The Grotto | The Sandbar"
  expect text_of(tab, ".summary .primary") == "New game"
}

test "after starving, that morning's cards come back, and nothing is kept of the try" {
  set_time_limit(2m)
  tab = driver.start_day(first_dusk(), venue: :sandbar)
  wait(50s)
  expect text_of(tab, "h1") == "You starved on day 2"
  expect text_of(tab, ".choice b") == first_figures and chosen(tab) == "The Sandbar"
  expect text_of(tab, "legend")
    == "Choose a place for day 2. You start with 85% of a belly and 1% in reserve."

  tab.click(driver.card(:grotto))
  tab.click("Try day 2 again")
  wait(76s)
  game = driver.saved_game(tab) else panic("no game is saved")
  expect game.days == 2 and game.venues[1] == :grotto and game.chronicle.visits.size == 7 + 5
  expect game.chronicle.visits[7..].all(visit => visit.venue == :grotto)
  expect game.chronicle.incidents == first_dusk().chronicle.incidents
}

test "a reload after starving goes back to the dusk before, and forgets the place that was tried" {
  set_time_limit(2m)
  tab = driver.start_day(first_dusk(), venue: :sandbar)
  wait(50s)
  expect text_of(tab, "h1") == "You starved on day 2" and chosen(tab) == "The Sandbar"
  tab.reload()
  tab.click("Continue your game")
  expect text_of(tab, "h1, .figures div:nth-child(-n + 2) > *")
    == "Dusk on day 1 | Belly | 85% | Reserve | 1%"
  expect chosen(tab) == "The Coral Head"
}

test "the choice starts afresh when another tab moves the game on" {
  tab = open_dusk(first_dusk())
  tab.click(driver.card(:sandbar))

  // Nothing happens that day, so only its place and its number tell the two games apart.
  var later = Career { ..first_dusk(), days: 2 }
  later.venues[1] = :grotto
  driver.save(tab, later)
  expect chosen(tab) == "The Grotto"
}

test "a click that was meant for the reef doesn't choose a place" {
  set_time_limit(2m)
  tab = driver.start_first_day()
  expect becomes_true(80s, () => tab.is_visible(css(".evening")))
  box = tab.bounding_box(driver.card(:sandbar))
  for expected in ["The Coral Head", "The Sandbar"] {
    tab.point_at(css("main"), box.x + box.width / 2.0, box.y + box.height / 2.0)
    tab.pointer_down()
    tab.pointer_up()
    expect chosen(tab) == expected
    wait(1s)
  }
}

test "on a phone either way up, the three cards and the start button fit on the first screen" {
  set_time_limit(2m)

  // Day 4 has the longest forecast. The games have two warnings, all three, and the longest advice.
  belly = fed(1, reserve: each(0, 10))
  var lost = players.shunned(belly)
  for fish in Fish.all { lost.chronicle.add_incident(samples.incident(:bit, fish)) }
  saved = each(players.shunned(belly), lost, Career { ..Career(7), belly })
  tab = open_dusk(Career { ..saved, days: 3 }, has_touch: true)
  if each(false, true) {
    tab.click("Start day 4")
    wait(9s)
    expect text_of(tab, "h1") == "You starved on day 4"
  }

  for (width, height) in [(320, 568), (390, 660), (568, 280), (667, 320), (844, 390), (980, 400)] {
    tab.resize(width, height)
    boxes = tab.bounding_boxes(css(".choice, .summary button"))
    expect boxes.size == 5 and not tab.overflows_horizontally(css("html"))
    for i, box in boxes {
      expect 0.0 <= box.y and box.y + box.height <= F64(height)
      expect boxes[..i].all(other => not box.overlaps(other))
    }

    expect Venue.all.all(venue => not tab.overflows_horizontally(driver.card(venue)))
  }
}
