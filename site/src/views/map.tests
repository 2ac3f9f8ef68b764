import test_tabs { BrowserTab, TestColor, css }
import ../driver
import ../play/chart { home_of }
import ../play/reef { Vector, at }

with test_tabs

fn color_on_map(tab: BrowserTab, place: Vector) -> TestColor {
  scale = tab.bounding_box(css("#map")).width / chart.width
  tab.color_at(css("#map"), place.x * scale, place.y * scale)
}

// The color halfway from the station to a fish, where the thread of what it first felt runs.
fn felt_by(tab: BrowserTab, fish: Fish) -> Str {
  color = color_on_map(tab, chart.station.mix(home_of(fish), 0.5))
  if color.r > 170 { "red" } else if color.g > 130 { "green" } else { "water" }
}

test "the map shows each fish's trust, opinion and threads" {
  set_time_limit(2m)
  tab = driver.open_second_evening()
  expect tab.texts(css(".home")).join(", ")
    == "Gus +3, Pia −7, Dot −5, Morag −4, Zip −2, Humbug 0, Rio 0, Bertha 0, Sunny 0"
  expect color_on_map(tab, home_of(:pia) - at(0.0, 44.0))
    == TestColor { r: 255, g: 111, b: 125, a: 255 }
  expect color_on_map(tab, home_of(:morag) - at(0.0, 44.0))
    == TestColor { r: 255, g: 182, b: 92, a: 255 }
  expect felt_by(tab, :gus) == "green" and felt_by(tab, :pia) == "red"
  expect felt_by(tab, :humbug) == "water"
}

test "choosing a fish hides the others' threads, until it's chosen again" {
  set_time_limit(2m)
  tab = driver.open_second_evening()
  tab.click("Gus +3")
  expect felt_by(tab, :gus) == "green" and felt_by(tab, :pia) == "water"
  tab.click("Gus +3")
  expect felt_by(tab, :pia) == "red"
}

test "a flashback gives an open eye to a witness, and not to a fish behind a rock" {
  set_time_limit(2m)
  tab = driver.open_second_evening()
  tab.type("Moment", "3")
  scale = tab.bounding_box(css("#flashback")).width / reef.width
  expect tab.color_at(css("#flashback"), 200.0 * scale, 113.0 * scale).r > 230
  expect tab.color_at(css("#flashback"), 1100.0 * scale, 473.0 * scale).r < 60
  expect felt_by(tab, :pia) == "red" and felt_by(tab, :dot) == "water"
}
