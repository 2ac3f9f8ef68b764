// Clicks, taps and presses of Space, single and repeated, on day 1 with Gus at the station.
import test_tabs { BrowserTab, css, wait }
import ./art/easel { Easel }
import ./driver { click, first_day_at, nip, start_first_day, text_of }
import ./play/autopilot
import ./play/career { Career }

with test_tabs, Easel = driver.NoPaint {}

// One of Gus's parasites is here after a second. He's still gliding in, and slime follows it.
const gliding_parasite = at(725.0, 447.0)

fn visit_at_dusk(tab: BrowserTab) -> Text {
  driver.open_story_at_dusk(tab, :gus)
  text_of(tab, ".visits li")
}

test "a double click or a double tap on a parasite picks it, and doesn't bite" {
  set_time_limit(2m)
  has_touch = each(false, true)
  tab = driver.open_saved(Career(7), has_touch: has_touch)
  tab.click("Open the station")
  wait(1s)
  for _ in 0..2 {
    if has_touch {
      tab.finger_down(css("#reef"), gliding_parasite.x, gliding_parasite.y)
      tab.finger_up()
    } else {
      click(tab, gliding_parasite)
    }

    wait(250ms)
  }

  expect visit_at_dusk(tab) == "Day 1 at the Coral Head: 1 of 5 parasites picked. Station closed."
}

test "clicking on and on in one place bites nobody" {
  set_time_limit(2m)
  tab = start_first_day()
  wait(1s)
  for _ in 0..=12 {
    click(tab, gliding_parasite)
    wait(250ms)
  }

  wait(72s)
  expect driver.saved_game(tab)?.chronicle.visits.map(it => it.bites) == List.filled(7, Size(0))
}

test "clicking on and on at a berth calls its visitor, and doesn't send it off" {
  set_time_limit(2m)
  tab = start_first_day()
  wait(4s)
  pia = first_day_at(4s).swimmers[1].pose.center
  for _ in 0..10 {
    click(tab, pia)
    wait(250ms)
  }

  wait(1500ms)
  expect text_of(tab, "#audience") == "Pia has 5 parasites left."
  wait(68s)
  game = driver.saved_game(tab) else panic("no game is saved")
  expect game.days == 1 and game.chronicle.visits.all(visit => visit.ending != :sent_off)
}

test "a double click on slime bites once" {
  set_time_limit(2m)
  tab = start_first_day()
  wait(3s)
  for _ in 0..2 { click(tab, autopilot.places_of(first_day_at(3s), :slime)[0]) }
  expect visit_at_dusk(tab)
    == "Day 1 at the Coral Head: 0 of 5 parasites picked, 1 bite. Station closed."
}

test "a quick click on slime that's further off is a bite" {
  set_time_limit(2m)
  tab = start_first_day()
  tab.set_frame_rate(5)
  wait(3s)
  click(tab, autopilot.places_of(first_day_at(3s), :parasite)[2])
  wait(400ms)
  click(tab, autopilot.places_of(first_day_at(3400ms), :slime)[2])
  expect visit_at_dusk(tab)
    == "Day 1 at the Coral Head: 1 of 5 parasites picked, 1 bite. Station closed."
}

test "Space repeats a click, but not after a pause of a second" {
  set_time_limit(2m)
  is_paused = each(false, true)
  tab = start_first_day()
  driver.point(tab, gliding_parasite)
  wait(1s)
  click(tab, gliding_parasite)
  wait(250ms)
  if is_paused {
    tab.press("p")
    wait(1s)
    tab.press("p")
  }

  tab.press("space")
  wait(1s)
  expect tab.is_visible("Groupers and eels bite back.") == is_paused
}

test "a parasite that's clicked twice is eaten once" {
  tab = start_first_day()
  wait(3s)
  expect text_of(tab, "#belly") == "68%"
  nip(tab, autopilot.places_of(first_day_at(3s), :parasite)[0])
  expect text_of(tab, "#belly") == "70%"
  nip(tab, autopilot.places_of(first_day_at(3500ms), :parasite)[0])
  expect text_of(tab, "#belly") == "70%"
}

test "Space nips where the wrasse is, and a grouper bites back" {
  tab = start_first_day()
  driver.point(tab, autopilot.places_of(first_day_at(6s), :slime)[0])
  wait(6s)
  expect text_of(tab, "#belly") == "66%"
  tab.press("space")
  wait(250ms)
  expect text_of(tab, "#belly, #advice") == "76% | Groupers and eels bite back."
}

test "Space takes nothing while Ctrl or Alt is held" {
  (keys, belly) = each(("space", "76%"), ("ctrl+space", "66%"), ("alt+space", "66%"))
  tab = start_first_day()
  driver.point(tab, at(507.0, 363.0))
  wait(6s)
  expect text_of(tab, "#belly") == "66%"
  tab.press(keys)
  wait(250ms)
  expect text_of(tab, "#belly") == belly
  expect tab.is_visible("Groupers and eels bite back.") == (keys == "space")
}
