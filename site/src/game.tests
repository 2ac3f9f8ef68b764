// Whatever another tab has done to the saved game, a button acts on the game that's on the screen.
import test_tabs { BrowserTab, css, wait }
import ./art/easel { Easel }
import ./driver { text_of }
import ./play/players

with test_tabs, Easel = driver.NoPaint {}

table Screen | days_saved: Int {
  dusk       | 4
  starved    | 4
  verdict    | 5
}

fn open_at(screen: Screen) -> BrowserTab {
  tab = driver.open_saved(players.play(2, :honest, 60, days: screen.days_saved))
  tab.click("Continue your game")
  if screen == :starved {
    tab.click("Start day 5")
    wait(25s)
  }

  tab
}

test "a new game replaces just the game that was on the screen when the player asked for it" {
  set_time_limit(2m)
  tab = open_at(each(Screen.all))
  (own_heading, other) = (text_of(tab, "h1"), players.play(7, :honest, 60, days: 2))
  (is_heard, is_saved_first) = (each(true, false), each(true, false))

  if is_saved_first { driver.save(tab, other, is_heard: is_heard) }
  is_other_shown = text_of(tab, "h1") != own_heading
  tab.click(css(".summary button:first-of-type"))
  if not is_saved_first { driver.save(tab, other, is_heard: is_heard) }
  if tab.is_visible("Start over") { tab.click("Start over") }

  now = driver.saved_game(tab) else panic("no game is saved")
  expect now == if is_other_shown { Career(now.seed) } else { other }
}

test "a button that names a day opens that day" {
  set_time_limit(2m)
  tab = open_at(each(Screen.dusk, Screen.starved))
  is_heard = each(true, false)
  match each(none, some(0), some(2)) {
    some(days) => driver.save(tab, players.play(7, :honest, 60, days: days), is_heard: is_heard)
    none => tab.store(:local, "cleaning-station", none, is_heard: is_heard)
  }

  label = text_of(tab, ".summary .primary")
  tab.click(label)
  expect text_of(tab, "#day") == "Day {label.words().list()[2]} of 5"
}
