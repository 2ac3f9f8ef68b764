// What the browser keeps, what older versions of the page kept, and a save that goes bad in a game.
import test_tabs { BrowserTab, css, open_tab, wait }
import ./art/easel { Easel }
import ./driver { cut_save, open_with, start_first_day, text_of }
import ./play/career { Career }
import ./play/players
import ./rules/chronicle { Visit }
import ./rules/samples

with test_tabs, Easel = driver.NoPaint {}

test "a finished day outlasts a reload" {
  tab = start_first_day()
  wait(76s)
  tab.press("space")
  expect tab.is_visible("Dusk on day 1")
  tab.reload()
  tab.click("Continue your game")
  tab.click("Start day 2")
  expect text_of(tab, "#belly, #day") == "15% | Day 2 of 5"
}

test "a later day is saved on top of the earlier ones, just as it was played" {
  set_time_limit(2m)

  // A full belly lasts the second day with no nips.
  morning = players.first_dusk(belly: samples.fed(100, reserve: 5))
  tab = driver.start_day(morning)
  wait(20s)
  tab.reload()
  expect driver.saved_game(tab) == morning

  tab.click("Continue your game")
  tab.click("Start day 2")
  var twin = morning.open(2, :coral_head)
  driver.wait_in_both(edit twin, 76s)
  expect twin.chronicle.visits.size == 7 + 9
  expect driver.saved_game(tab)
    == Career { seed: 2, days: 2, belly: twin.belly, chronicle: twin.chronicle }
}

test "the game goes on when nothing can be saved" {
  set_time_limit(2m)
  tab = open_tab("/")
  tab.set_frame_rate(4)
  tab.set_storage_full(true)
  tab.click("Open the station")
  wait(76s)
  tab.click("Start day 2")
  expect text_of(tab, "#belly, #day") == "15% | Day 2 of 5"
}

test "a save with more bites than can be added up doesn't keep the player from a new game" {
  var damaged = Career { ..Career(7), days: 5 }
  visit = Visit { fish: :rio, day: 2, brought: 5, picked: 0, bites: 1 << 55, ending: :bolted }
  for _ in 0..30 { damaged.chronicle.add_visit(visit) }
  tab = driver.open_saved(damaged)
  tab.click(css(".briefing button"))
  expect text_of(tab, "#belly, #day") == "70% | Day 1 of 5"
}

test "a game that was saved before there was a reserve opens with none" {
  saved = `{"career":{"seed":7,"days":3,"belly":{"crumbs":342000},`
    + `"chronicle":{"incidents":[],"visits":[]},`
    + `"venues":["coral_head","grotto","sandbar","coral_head","coral_head"]},"best_score":700}`
  tab = open_with(saved)
  tab.click("Continue your game")
  expect text_of(tab, "h1, .figures div:nth-child(-n + 2) > *")
    == "Dusk on day 3 | Belly | 76% | Parasites today | 0"
}

test "a game that was saved before there were places has its days at the Coral Head" {
  saved = `{"career":{"seed":7,"days":2,"belly":{"crumbs":315000},"chronicle":{"incidents":[`
    + `{"day":2,"deed":"cleaned","client":"pia","place":{"x":576,"y":374},"onlookers":[],`
    + `"covers":[{"center":{"x":352,"y":522},"radius":36}]}],"visits":[`
    + `{"fish":"pia","day":2,"brought":5,"picked":5,"bites":0,"ending":"spotless"}]}},`
    + `"best_score":700}`
  tab = open_with(saved)
  tab.click("Continue your game")
  expect text_of(tab, "#when") == "Day 2 at the Coral Head · moment 1 of 1"
  expect tab.is_visible("Sunny 0")
  tab.click("Pia +3")
  expect text_of(tab, ".visits li")
    == "Day 2 at the Coral Head: 5 of 5 parasites picked. Left spotless."
}

test "a saved game keeps its history as it is, even with two visits by a fish in one day" {
  saved = `{"career":{"seed":7,"days":2,"belly":{"crumbs":315000},"chronicle":{"incidents":[],`
    + `"visits":[{"fish":"pia","day":2,"brought":4,"picked":0,"bites":0,"ending":"put_off"},`
    + `{"fish":"pia","day":2,"brought":4,"picked":4,"bites":0,"ending":"spotless"}]}}}`
  tab = open_with(saved)
  tab.click("Continue your game")
  tab.click("Pia 0")
  expect text_of(tab, ".visits li")
    == "Day 2 at the Coral Head: 0 of 4 parasites picked. Left in disgust. | Day 2 at the Coral Head: 4 of 4 parasites picked. Left spotless."
  tab.click("Start day 3")
  expect text_of(tab, "#day") == "Day 3 of 5"
}

// A save that goes bad

type Screen = first | day | pause | dusk | verdict

fn open_at(screen: Screen) -> BrowserTab {
  days = if screen == :verdict { 5 } else if screen == :dusk { 1 } else { 0 }
  tab = driver.open_saved(Career { ..Career(7), days, belly: samples.fed(100) })
  if screen != :first { tab.click(css(".briefing button")) }
  if screen == :pause { tab.press("p") }
  tab
}

test "wherever the player is when a save goes bad, they're told once, by the time it's replaced" {
  set_time_limit(2m)
  tab = open_at(each(Screen.all))
  driver.store(tab, cut_save(), is_heard: each(true, false))

  // The player may be away for a while, and then plays on until something is saved.
  wait(20s)
  var times_told = tab.count(css("p.notice"))
  while driver.stored(tab) == cut_save() {
    if tab.is_visible(css(".primary")) { tab.click(css(".primary")) } else { wait(1s) }
  }

  times_told += tab.screen().split_text("couldn't be read").list().size - 1
  expect times_told == 1
}

test "a player at dusk is told as soon as the save goes bad" {
  tab = open_at(:dusk)
  driver.store(tab, cut_save())
  expect text_of(tab, "h1") == "Dusk on day 1" and tab.screen().contains("couldn't be read")
}

test "a new game goes on over a save that can't be read, even if it can't be saved" {
  set_time_limit(2m)
  tab = open_with(cut_save())
  tab.set_storage_full(true)
  tab.click("Open the station")
  wait(76s)
  expect text_of(tab, "h1") == "Dusk on day 1" and not tab.screen().contains("couldn't be read")
}
