import test_tabs { css, wait }
import ../art/easel { Easel }
import ../driver { NoPaint, color_at, is_sand, text_of }
import ../play/autopilot
import ../play/career { Career }
import ../play/players
import ../play/reef { at }

with test_tabs

// This is in the middle of a rock at the Coral Head and in the Grotto.
const rock_place = at(950.0, 672.0)
const open_water = at(400.0, 100.0)

// Day 2 is at the Sandbar, and begins with a bite of Dot while Morag waits at the lowest berth on
// the right. Day 3 is in the Grotto.
fn bite_at_the_sandbar() -> Career {
  first = players.play(5, :honest, 60, days: 1)
  var today = first.open(2, :sandbar)
  for _ in 0..5 * 60 { today.step() }
  slime = autopilot.places_of(today, :slime).min_by(place => (place - reef.station).length())
  today.order(:nip_at(slime else panic("there's no slime")))
  for _ in 0..60 { today.step() }
  while not today.is_over() {
    if autopilot.next_nip(today) is some(place) { today.order(:nip_at(place)) }
    for _ in 0..35 { today.step() }
  }

  players.play_day(first.after(today), :honest, 60, venue: :grotto).evening()
}

test "going back to a moment shows who knew of it, and the trust as it then stood"
    with Easel = NoPaint {} {
  tab = driver.open_second_evening()
  expect text_of(tab, "#when, #deed")
    == "Day 2 at the Coral Head · moment 5 of 5 | You picked Dot clean"
  expect tab.is_disabled("Later")
  tab.type("Moment", "3")
  expect text_of(tab, "#deed, .account li")
    == "You bit Pia | Pia felt it: −8. | Morag saw it: −5. | Gus and Dot had no clear view."
  expect text_of(tab, ".home").starts_with("Gus +3 | Pia −7 | Dot 0 | Morag −5 | Zip −2")
  tab.click("Later")
  expect text_of(tab, ".account li")
    == "Dot felt it: −8. | Nobody else saw it. | Gus had no clear view."
}

test "a replay runs from the first moment to the last, unless the player steps in"
    with Easel = NoPaint {} {
  tab = driver.open_second_evening()
  tab.click("Replay")
  expect text_of(tab, "#deed") == "You kept Zip waiting too long"
  tab.click("Later")
  wait(10s)
  expect text_of(tab, "#when") == "Day 1 at the Coral Head · moment 2 of 5"
  tab.click("Replay")
  wait(10s)
  expect text_of(tab, "#when") == "Day 2 at the Coral Head · moment 5 of 5"
    and tab.is_visible("Replay")
}

test "a replay that's stopped stays put, and then goes on from there" with Easel = NoPaint {} {
  tab = driver.open_dusk(players.first_dusk())
  tab.click("Replay")
  wait(2s)
  tab.click("Stop")
  expect text_of(tab, "#when").ends_with("moment 3 of 7")
  wait(5s)
  expect text_of(tab, "#when").ends_with("moment 3 of 7")
  tab.click("Replay")
  wait(1s)
  expect text_of(tab, "#when").ends_with("moment 4 of 7")
}

test "a flashback gives an open eye to a witness, and not to a fish behind a rock" {
  set_time_limit(2m)
  tab = driver.open_second_evening()
  tab.type("Moment", "3")
  expect color_at(tab, "#flashback", at(200.0, 113.0)).r > 230
  expect color_at(tab, "#flashback", at(1100.0, 473.0)).r < 60
}

test "in a game that was saved, each flashback has the scenery and the rocks of its own place" {
  set_time_limit(2m)
  saved = bite_at_the_sandbar()
  tab = driver.open_dusk(saved)
  expect text_of(tab, "#when").starts_with("Day 3 in the Grotto")
  expect color_at(tab, "#flashback", open_water).g < 50

  tab.type("Moment", "8")
  expect text_of(tab, "#deed, .account li")
    == "You bit Dot | Dot felt it: −8. | Gus, Pia and Morag saw it: −5."
  expect is_sand(color_at(tab, "#flashback", rock_place))
  expect color_at(tab, "#flashback", at(1071.0, 515.0 - 87.0)).r > 230  // Morag's eye is open.
  for rock in reef.rocks_at(:coral_head) + reef.rocks_at(:grotto) {
    if rock.center.x > 640 {
      expect color_at(tab, "#flashback", reef.place_of(rock.center)).g > 150
    }
  }

  tab.type("Moment", "1")
  expect color_at(tab, "#flashback", open_water).g > 120
  stone = color_at(tab, "#flashback", rock_place)
  expect stone.g < 130 and stone.b > stone.r
}
