// The evening's buttons do just what the player meant, whatever changed a moment before.
import test_tabs { BrowserTab, becomes_true, css, wait }
import ./art/easel { Easel }
import ./driver { text_of }
import ./play/players

with test_tabs, Easel = driver.NoPaint {}

type Screen = dusk | starved | verdict

// The cleaner starves within 27 seconds.
fn start_hungry_day() -> BrowserTab { driver.start_day(players.honest_game(days: 4)) }

fn open_at(screen: Screen) -> BrowserTab {
  match screen {
    :dusk => driver.open_dusk(players.honest_game(days: 4))
    :starved => {
      tab = start_hungry_day()
      wait(28s)
      tab
    }
    :verdict => driver.open_dusk(players.honest_game())
  }
}

test "a new game replaces just the game that was on the screen when the player asked for it" {
  set_time_limit(2m)
  tab = open_at(each(Screen.all))
  (own_heading, other) = (text_of(tab, "h1"), players.play(7, :honest, 60, days: 2))
  (is_heard, is_saved_first) = (each(true, false), each(true, false))

  if is_saved_first { driver.save(tab, other, is_heard: is_heard) }
  is_other_shown = text_of(tab, "h1") != own_heading
  tab.click(css(".summary button:first-of-type"))
  if not is_saved_first { driver.save(tab, other, is_heard: is_heard) }
  if tab.is_visible("Start over") { tab.click("Start over") }

  now = driver.saved_game(tab) else panic("no game is saved")
  expect now == if is_other_shown { Career(now.seed) } else { other }
}

test "a button that names a day opens that day" {
  set_time_limit(2m)
  tab = open_at(each(Screen.dusk, Screen.starved))
  is_heard = each(true, false)
  match each(none, some(0), some(2)) {
    some(days) => driver.save(tab, players.play(7, :honest, 60, days: days), is_heard: is_heard)
    none => driver.store(tab, none, is_heard: is_heard)
  }

  label = text_of(tab, ".summary .primary")
  tab.click(label)
  expect text_of(tab, "#day") == "Day {label.words().list()[2]} of 5"
}

fn start_day_ending_at(screen: Screen) -> BrowserTab {
  match screen {
    :dusk => driver.start_first_day()
    :starved => start_hungry_day()
    :verdict => driver.last_out_fifth_day()
  }
}

test "however a day ends, no click or key that was meant for the reef takes the evening away" {
  set_time_limit(2m)
  tab = start_day_ending_at(each(Screen.all))
  expect becomes_true(80s, () => tab.is_visible(css(".evening")))
  (heading, saved_then) = (text_of(tab, "h1"), driver.saved_game(tab))

  wait(500ms)
  for key in ["space", "down"] { tab.press(key) }
  expect tab.bounding_box(css("main")).y == 0.0
  for box in tab.bounding_boxes(css("button")).filter(it => it.y + it.height < 720.0) {
    tab.point_at(css("main"), box.x + box.width / 2.0, box.y + box.height / 2.0)
    tab.pointer_down()
    tab.pointer_up()
    expect text_of(tab, "h1, dialog") == heading and driver.saved_game(tab) == saved_then
  }

  wait(500ms)
  tab.click(css(".summary .primary"))
  expect tab.is_visible(css("#day"))
}
