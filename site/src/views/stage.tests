// These tests look at the picture itself.
import test_tabs { BrowserTab, TestColor, wait }
import ../art/signs
import ../driver { click_in_both, color_at, first_day_at, start_first_day, wait_in_both }
import ../play/autopilot
import ../play/career { Career }
import ../play/reef { Vector, at }
import ../play/shift { Shift }
import ../rules/sight

with test_tabs

// The wrasse has a black stripe that runs back from its mouth.
fn has_stripe_at(tab: BrowserTab, x: F64, y: F64) -> Bool {
  color_at(tab, "#reef", at(x, y)).b < 70
}

test "the wrasse swims to the pointer" {
  set_time_limit(2m)
  tab = start_first_day()
  driver.point(tab, at(700.0, 150.0))
  wait(1s)
  expect has_stripe_at(tab, 675.0, 149.0)
}

test "the wrasse swims while an arrow key is held" {
  set_time_limit(2m)
  tab = start_first_day()
  wait(1s)
  expect has_stripe_at(tab, 615.0, 249.0)
  tab.key_down("right")
  wait(3s)
  expect has_stripe_at(tab, 1255.0, 249.0) and not has_stripe_at(tab, 615.0, 249.0)
}

test "a key that's let go during a pause doesn't stay held" {
  set_time_limit(2m)
  tab = start_first_day()
  tab.key_down("right")
  tab.click("Pause")
  tab.key_up("right")
  tab.click("Resume")
  wait(2s)
  expect has_stripe_at(tab, 615.0, 249.0)
}

fn parasites_drawn(tab: BrowserTab, time: Duration) -> List<Bool> {
  places = autopilot.places_of(first_day_at(time), :parasite)
  places.map(place => color_at(tab, "#reef", place) == TestColor { r: 242, g: 37, b: 95, a: 255 })
}

test "each parasite is drawn where it can be nipped, until it's eaten" {
  set_time_limit(2m)
  tab = start_first_day()
  wait(3s)
  expect parasites_drawn(tab, 3s) == [true, true, true, true, true]
  driver.nip(tab, autopilot.places_of(first_day_at(3s), :parasite)[1])
  driver.point(tab, at(640.0, 100.0))
  wait(1500ms)
  expect parasites_drawn(tab, 5s) == [true, false, true, true, true]
}

test "a client that swims past a rock is drawn in front of it" {
  set_time_limit(2m)
  tab = start_first_day()
  var twin = first_day_at(4s)
  wait(4s)
  tab.set_frame_rate(20)

  // Morag comes from behind the tall rocks, and her parasites cross them on her way.
  click_in_both(tab, edit twin, copy twin.swimmers[3].pose.center)
  var over_rocks = List<Vector>()
  while over_rocks.is_empty() {
    wait_in_both(edit twin, 50ms)
    morag = twin.swimmers[3]
    parasites = morag.skin.morsels.filter(it => it.food == :parasite).map(it => morag.place_of(it))
    over_rocks = parasites.filter(place => {
      not sight.is_clear(reef.point_of(place), reef.point_of(place), reef.rocks_at(:coral_head))
    })
  }

  expect color_at(tab, "#reef", over_rocks[0]) == TestColor { r: 242, g: 37, b: 95, a: 255 }
}

fn brightness(color: TestColor) -> Int { color.r + color.g + color.b }

test "the Grotto is dim, and each of its rocks stands out" {
  set_time_limit(2m)
  tab = driver.start_day(Career { ..Career(7), days: 1 }, venue: :grotto)
  wait(250ms)
  expect brightness(color_at(tab, "#reef", at(180.0, 280.0))) < 150
  for rock in reef.rocks_at(:grotto) {
    stone = color_at(tab, "#reef", reef.place_of(rock.center) - at(0.0, F64(rock.radius) * 0.4))
    expect stone.r > 50
  }
}

test "only a fish that can see the wrasse has a bright eye over it" {
  set_time_limit(2m)
  tab = start_first_day()
  driver.point(tab, at(628.0, 335.0))
  wait(6500ms)
  waiting = first_day_at(6500ms).swimmers.filter(swimmer => swimmer.errand != :served)
  watching =
    waiting.filter(swimmer => color_at(tab, "#reef", swimmer.eye() - at(0.0, 54.0)).r > 200)
  expect watching.map(swimmer => swimmer.fish.title).join(" ") == "Pia Dot"
}

test "a visitor's patience runs down from the right" {
  set_time_limit(2m)
  tab = start_first_day()
  wait(4s)

  // Pia has waited for three of nine seconds, so the bar ends 17 to the right of its middle.
  bar = first_day_at(4s).swimmers[1].pose.center + at(0.0, 101.0)
  expect color_at(tab, "#reef", bar + at(10.0, 0.0)).r == 255
    and color_at(tab, "#reef", bar + at(28.0, 0.0)).r < 60
}

test "at the station, a visitor's patience runs down too, and refills at a pick" {
  set_time_limit(2m)
  tab = start_first_day()
  var twin = first_day_at(4s)
  wait(4s)
  click_in_both(tab, edit twin, copy twin.swimmers[1].pose.center)
  wait_in_both(edit twin, 10s)
  expect fifths_of_bar(tab, twin) == 1
  click_in_both(tab, edit twin, autopilot.places_of(twin, :parasite)[0])
  wait_in_both(edit twin, 1s)
  expect fifths_of_bar(tab, twin) == 5

  driver.point(tab, at(640.0, 100.0))
  wait(10s)
  expect driver.text_of(tab, "#audience") == "Pia has 4 parasites left."
  wait(2s)
  expect driver.text_of(tab, "#audience") == "Gus has 5 parasites left."
}

// How much of Pia's bar is filled, to the nearest fifth.
fn fifths_of_bar(tab: BrowserTab, twin: Shift) -> Size {
  bar = signs.bar_place(twin.swimmers[1])
  [-40.0, -20.0, 0.0, 20.0, 40.0].count(x => color_at(tab, "#reef", bar + at(x, 0.0)).r > 200)
}
