// How the game goes from a day to its evening and on to the next, in one tab and in two.
import test_tabs { BrowserTab, becomes_true, css, open_tab, wait }
import ./art/easel { Easel }
import ./driver { first_day_at, nip, start_first_day, text_of }
import ./play/players

with test_tabs, Easel = driver.NoPaint {}

type Screen = dusk | starved | verdict

// The cleaner starves within 27 seconds.
fn start_hungry_day() -> BrowserTab { driver.start_day(players.honest_game(days: 4)) }

fn open_at(screen: Screen) -> BrowserTab {
  match screen {
    :dusk => driver.open_dusk(players.honest_game(days: 4))
    :starved => {
      tab = start_hungry_day()
      wait(28s)
      tab
    }
    :verdict => driver.open_dusk(players.honest_game())
  }
}

fn start_day_ending_at(screen: Screen) -> BrowserTab {
  match screen {
    :dusk => start_first_day()
    :starved => start_hungry_day()
    :verdict => driver.last_out_fifth_day()
  }
}

// The end of a day

test "a cleaner that starves can try the day again" {
  fourth = players.honest_game(days: 4)
  tab = driver.start_day(fourth)
  wait(28s)
  expect driver.saved_game(tab) == fourth
  tab.click("Try day 5 again")
  expect text_of(tab, "#belly, #day") == "{fourth.belly.percent()}% | Day 5 of 5"
}

test "however a day ends, no click or key that was meant for the reef takes the evening away" {
  set_time_limit(2m)
  tab = start_day_ending_at(each(Screen.all))
  expect becomes_true(80s, () => tab.is_visible(css(".evening")))
  (heading, saved_then) = (text_of(tab, "h1"), driver.saved_game(tab))

  wait(500ms)
  for key in ["space", "down"] { tab.press(key) }
  expect tab.bounding_box(css("main")).y == 0.0
  for box in tab.bounding_boxes(css("button")).filter(it => it.y + it.height < 720.0) {
    tab.point_at(css("main"), box.x + box.width / 2.0, box.y + box.height / 2.0)
    tab.pointer_down()
    tab.pointer_up()
    expect text_of(tab, "h1, dialog") == heading and driver.saved_game(tab) == saved_then
  }

  wait(500ms)
  tab.click(css(".summary .primary"))
  expect tab.is_visible(css("#day"))
}

test "a click that's too late for Pause doesn't erase the game that has just been won" {
  set_time_limit(2m)
  tab = driver.last_out_fifth_day()
  tab.point_at("Pause", 12.0, 26.0)
  expect becomes_true(55s, () => tab.is_visible("Play again"))
  tab.pointer_down()
  tab.pointer_up()
  expect driver.saved_game(tab)?.days == 5 and tab.is_visible("Play again")
}

// Two tabs

test "a day doesn't overwrite a game that another tab has taken further" {
  tab = start_first_day()
  driver.save(tab, players.play(7, :honest, 60, days: 3))
  wait(76s)
  expect tab.is_visible("Dusk on day 3")
  expect tab.is_visible("The game moved on in another tab, so this day doesn't count.")
}

test "of two tabs that reach dusk together, one saves its day, and the other shows that one" {
  set_time_limit(2m)
  (one, other) = (start_first_day(), open_tab("/"))
  other.set_frame_rate(4)
  other.click("Open the station")
  wait(3s)
  nip(other, autopilot.places_of(first_day_at(3s), :parasite)[0])
  wait(73s)
  notice = "The game moved on in another tab, so this day doesn't count."
  expect one.is_visible(notice) != other.is_visible(notice)
  belly = if one.is_visible(notice) { 17 } else { 15 }
  for tab in [one, other] {
    expect text_of(tab, "h1, .figures div:first-child dd") == "Dusk on day 1 | {belly}%"
    expect driver.saved_game(tab)?.belly.percent() == belly
  }
}

test "a day doesn't overwrite another tab's game, even one that this tab hasn't heard of" {
  other = each(players.play(7, :honest, 60, days: 1), Career(8))
  tab = start_first_day()
  driver.save(tab, other, is_heard: false)
  wait(76s)
  expect driver.saved_game(tab) == other
  expect tab.is_visible("The game moved on in another tab, so this day doesn't count.")
}

test "opening the station doesn't erase a game that this tab hasn't heard of" {
  set_time_limit(2m)
  other = players.play(7, :honest, 60, days: 3)
  tab = open_tab("/")
  tab.press("m")
  driver.save(tab, other, is_heard: false)
  tab.click("Open the station")
  expect driver.saved_game(tab) == other
  expect tab.is_visible("Dusk on day 3")
}

test "playing again doesn't erase a game that this tab hasn't heard of" {
  other = players.play(7, :honest, 60, days: 3)
  tab = driver.open_dusk(players.honest_game())
  driver.save(tab, other, is_heard: false)
  tab.click("Play again")
  expect driver.saved_game(tab) == other
  expect tab.is_visible("Dusk on day 3")
  expect tab.is_visible("The game moved on in another tab, so no new one was started.")
}

test "a tab in which the cleaner starved doesn't hide a game that another tab has saved since" {
  tab = driver.start_day(players.honest_game(days: 4))
  wait(28s)
  expect text_of(tab, "h1") == "You starved on day 5"
  driver.save(tab, players.play(7, :honest, 60, days: 3))
  expect text_of(tab, "h1") == "Dusk on day 3"
}

test "starting over doesn't erase a game that was saved while the question was open" {
  other = players.play(9, :honest, 60, days: 3)
  tab = driver.open_second_evening()
  tab.click("New game")
  driver.save(tab, other)
  tab.click("Start over")
  expect driver.saved_game(tab) == other
  expect tab.is_visible("The game moved on in another tab, so no new one was started.")
}

test "the evening follows a new game that another tab starts" {
  tab = driver.open_second_evening()
  driver.save(tab, Career(8))
  expect text_of(tab, "h1") == "A new game"
  expect tab.is_visible("Nothing has happened yet that a fish would remember.")
  tab.click("Start day 1")
  expect text_of(tab, "#day") == "Day 1 of 5"
}

test "a new game replaces just the game that was on the screen when the player asked for it" {
  set_time_limit(2m)
  tab = open_at(each(Screen.all))
  (own_heading, other) = (text_of(tab, "h1"), players.play(7, :honest, 60, days: 2))
  (is_heard, is_saved_first) = (each(true, false), each(true, false))

  if is_saved_first { driver.save(tab, other, is_heard: is_heard) }
  is_other_shown = text_of(tab, "h1") != own_heading
  tab.click(css(".summary button:first-of-type"))
  if not is_saved_first { driver.save(tab, other, is_heard: is_heard) }
  if tab.is_visible("Start over") { tab.click("Start over") }

  now = driver.saved_game(tab) else panic("no game is saved")
  expect now == if is_other_shown { Career(now.seed) } else { other }
}

test "a button that names a day opens that day" {
  set_time_limit(2m)
  tab = open_at(each(Screen.dusk, Screen.starved))
  is_heard = each(true, false)
  match each(none, some(0), some(2)) {
    some(days) => driver.save(tab, players.play(7, :honest, 60, days: days), is_heard: is_heard)
    none => driver.store(tab, none, is_heard: is_heard)
  }

  label = text_of(tab, ".summary .primary")
  tab.click(label)
  expect text_of(tab, "#day") == "Day {label.words().list()[2]} of 5"
}
