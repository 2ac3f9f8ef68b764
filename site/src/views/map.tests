import test_tabs { BrowserTab, TestColor, css }
import ../driver { color_at }
import ../play/chart { home_of }
import ../play/reef { at }

with test_tabs

// The color of the ring round a fish's home.
fn ring_of(tab: BrowserTab, fish: Fish) -> TestColor {
  color_at(tab, "#map", home_of(fish) - at(0.0, 44.0), width: chart.width)
}

// The color halfway from the station to a fish, where the thread of what it first felt runs.
fn felt_by(tab: BrowserTab, fish: Fish) -> Str {
  color = color_at(tab, "#map", chart.station.mix(home_of(fish), 0.5), width: chart.width)
  if color.r > 170 { "red" } else if color.g > 130 { "green" } else { "water" }
}

test "the map shows each fish's trust, opinion and threads" {
  set_time_limit(2m)
  tab = driver.open_second_evening()
  expect tab.texts(css(".home")).join(", ")
    == "Gus +3, Pia −7, Dot −5, Morag −4, Zip −2, Humbug 0, Rio 0, Bertha 0, Sunny 0"
  expect ring_of(tab, :pia) == TestColor { r: 255, g: 111, b: 125, a: 255 }
  expect ring_of(tab, :morag) == TestColor { r: 255, g: 182, b: 92, a: 255 }
  expect felt_by(tab, :gus) == "green" and felt_by(tab, :pia) == "red"
  expect felt_by(tab, :humbug) == "water"
}

test "choosing a fish hides the others' threads, until it's chosen again" {
  set_time_limit(2m)
  tab = driver.open_second_evening()
  tab.click("Gus +3")
  expect felt_by(tab, :gus) == "green" and felt_by(tab, :pia) == "water"
  tab.click("Gus +3")
  expect felt_by(tab, :pia) == "red"
}

test "the map has no threads from after the moment that's shown" {
  set_time_limit(2m)
  tab = driver.open_second_evening()
  tab.type("Moment", "3")
  expect felt_by(tab, :pia) == "red" and felt_by(tab, :dot) == "water"
}
