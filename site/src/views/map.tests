import test_tabs { BrowserTab, TestColor, css }
import ../driver { color_at, is_sand }
import ../play/autopilot
import ../play/career { Career }
import ../play/chart { home_of }
import ../play/players
import ../play/reef { at }

with test_tabs

// The color of the ring round a fish's home.
fn ring_of(tab: BrowserTab, fish: Fish) -> TestColor {
  color_at(tab, "#map", home_of(fish) - at(0.0, 44.0), width: chart.width)
}

// The color halfway from the station to a fish, where the thread of what it first felt runs.
fn felt_by(tab: BrowserTab, fish: Fish) -> Str {
  color = color_at(tab, "#map", chart.station.mix(home_of(fish), 0.5), width: chart.width)
  if color.r > 170 { "red" } else if color.g > 130 { "green" } else { "water" }
}

test "the map shows each fish's trust, opinion and threads" {
  set_time_limit(2m)
  tab = driver.open_second_evening()
  expect tab.texts(css(".home")).join(", ")
    == "Gus +3, Pia −7, Dot −5, Morag −4, Zip −2, Humbug 0, Rio 0, Bertha 0, Sunny 0"
  expect ring_of(tab, :pia) == TestColor { r: 255, g: 111, b: 125, a: 255 }
  expect ring_of(tab, :morag) == TestColor { r: 255, g: 182, b: 92, a: 255 }
  expect felt_by(tab, :gus) == "green" and felt_by(tab, :pia) == "red"
  expect felt_by(tab, :humbug) == "water"
}

test "choosing a fish hides the others' threads, until it's chosen again" {
  set_time_limit(2m)
  tab = driver.open_second_evening()
  tab.click("Gus +3")
  expect felt_by(tab, :gus) == "green" and felt_by(tab, :pia) == "water"
  tab.click("Gus +3")
  expect felt_by(tab, :pia) == "red"
}

test "a flashback gives an open eye to a witness, and not to a fish behind a rock" {
  set_time_limit(2m)
  tab = driver.open_second_evening()
  tab.type("Moment", "3")
  expect color_at(tab, "#flashback", at(200.0, 113.0)).r > 230
  expect color_at(tab, "#flashback", at(1100.0, 473.0)).r < 60
  expect felt_by(tab, :pia) == "red" and felt_by(tab, :dot) == "water"
}

// This is in the middle of a rock at the Coral Head and in the Grotto.
const rock_place = at(950.0, 672.0)
const open_water = at(400.0, 100.0)

// Day 2 is at the Sandbar, and begins with a bite of Dot while Morag waits at the lowest berth on
// the right. Day 3 is in the Grotto.
fn bite_at_the_sandbar() -> Career {
  first = players.play(5, :honest, 60, days: 1)
  var today = first.open(2, :sandbar)
  for _ in 0..5 * 60 { today.step() }
  slime = autopilot.places_of(today, :slime).min_by(place => (place - reef.station).length())
  today.order(:nip_at(slime else panic("there's no slime")))
  for _ in 0..60 { today.step() }
  while not today.is_over() {
    if autopilot.next_nip(today) is some(place) { today.order(:nip_at(place)) }
    for _ in 0..35 { today.step() }
  }

  players.play_day(first.after(today), :honest, 60, venue: :grotto).evening()
}

test "in a game that was saved, each flashback has the scenery and the rocks of its own place" {
  set_time_limit(2m)
  saved = bite_at_the_sandbar()
  tab = driver.open_dusk(saved)
  expect driver.text_of(tab, "#when").starts_with("Day 3 in the Grotto")
  expect color_at(tab, "#flashback", open_water).g < 50

  tab.type("Moment", "8")
  expect driver.text_of(tab, "#deed, .account li")
    == "You bit Dot | Dot felt it: −8. | Gus, Pia and Morag saw it: −5."
  expect is_sand(color_at(tab, "#flashback", rock_place))
  expect color_at(tab, "#flashback", at(1071.0, 515.0 - 87.0)).r > 230  // Morag's eye is open.
  for rock in reef.rocks_at(:coral_head) + reef.rocks_at(:grotto) {
    if rock.center.x > 640 {
      expect color_at(tab, "#flashback", reef.place_of(rock.center)).g > 150
    }
  }

  tab.type("Moment", "1")
  expect color_at(tab, "#flashback", open_water).g > 120
  stone = color_at(tab, "#flashback", rock_place)
  expect stone.g < 130 and stone.b > stone.r
}

test "each card has a picture of its own place" {
  set_time_limit(2m)
  tab = driver.open_dusk(Career { ..Career(7), days: 1 })
  [coral, cave, sand] = [1, 2, 3].map(number => {
    picture = css(".choice:nth-of-type({number}) canvas")
    box = tab.bounding_box(picture)
    (
      tab.color_at(picture, box.width * 0.1, 6.0),
      tab.color_at(picture, box.width * 0.745, box.height - 4.0),
    )
  }) else panic("there are three")

  expect [coral, cave, sand].map(it => it.0.g > 100) == [true, false, true]
  expect [coral, cave, sand].map(it => is_sand(it.1)) == [false, false, true]
}
