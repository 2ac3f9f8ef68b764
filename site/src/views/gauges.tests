// These tests read the gauges, and look at where they and the remarks lie over the reef.
import test_tabs { BoundingBox, BrowserTab, css, wait }
import ../art/easel { Easel }
import ../art/signs
import ../driver { first_day_at, text_of }
import ../play/career { Career }
import ../play/players { first_dusk }
import ../play/reef { Vector, at }
import ../play/swimmer { Swimmer }
import ../rules/fish { Fish }
import ../rules/samples

with test_tabs, Easel = driver.NoPaint {}

fn in_window(canvas: BoundingBox, corner: Vector, size: Vector) -> BoundingBox {
  zoom = canvas.width / reef.width
  BoundingBox {
    x: canvas.x + corner.x * zoom,
    y: canvas.y + corner.y * zoom,
    width: size.x * zoom,
    height: size.y * zoom,
  }
}

// Where a fish's name and the opinion under it are in the window.
fn name_tag(canvas: BoundingBox, swimmer: Swimmer) -> BoundingBox {
  corner = swimmer.pose.center + at(-75.0, 160.0 * swimmer.pose.scale - 12.0)
  in_window(canvas, corner, at(150.0, 42.0))
}

test "on a sideways phone, the advice leaves the client's opinion in view" {
  set_time_limit(2m)
  tab = driver.start_first_day()
  tab.resize(800, 390)
  canvas = tab.bounding_box(css("#reef"))
  wait(7s)
  for frame in 0..=8 {
    expect text_of(tab, "#advice") == "Pia won't wait long. Nip a waiting fish to serve it first."
    gus = first_day_at(7s + 250ms * frame).swimmers[0]
    expect not tab.bounding_box(css("#advice span")).overlaps(name_tag(canvas, gus))
    wait(250ms)
  }
}

// Clients sway furthest on day 2, and its first advice lasts for more than a whole sway.
test "in any window, what lies over the reef covers neither a client's name tag nor itself" {
  set_time_limit(2m)
  (width, height) = each((568, 280), (667, 375), (932, 430), (980, 700), (1920, 1080), (390, 800))
  saved = Career { ..Career(7), days: 1 }
  tab = driver.start_day(saved)
  tab.resize(width, height)
  canvas = tab.bounding_box(css("#reef"))

  var twin = saved.open(2, :coral_head), advised = 0s
  for _ in 0..20 {
    driver.wait_in_both(edit twin, 500ms)
    if tab.is_visible(css("#advice span")) { advised += 500ms }
    overlays = tab.bounding_boxes(css(".gauge, .toolbar button, .remarks span"))
    tags = twin.swimmers.filter(it => it.is_client()).map(it => name_tag(canvas, it))
    for i, overlay in overlays {
      expect (tags + overlays[..i]).filter(other => overlay.overlaps(other)).is_empty()
    }
  }

  expect advised >= 4s
}

// Pia is first in line on day 2, and the cleaner is starving, so there's advice for a whole sway.
test "nothing covers the patience bar of a visitor at the station" {
  set_time_limit(2m)
  (width, height) = each((568, 260), (667, 375), (980, 700), (390, 800))
  var saved = Career { ..Career(7), days: 1, belly: samples.fed(12) }
  saved.chronicle.add_incident(samples.incident(:cleaned, :pia))
  tab = driver.start_day(saved)
  tab.resize(width, height)
  canvas = tab.bounding_box(css("#reef"))

  var twin = saved.open(2, :coral_head)
  for _ in 0..20 {
    driver.wait_in_both(edit twin, 250ms)
    bar = in_window(canvas, signs.bar_place(twin.swimmers[0]) - at(56.0, 6.0), at(112.0, 12.0))
    expect tab.bounding_boxes(css(".remarks span")).filter(it => it.overlaps(bar)).is_empty()
  }

  expect text_of(tab, "#advice, #audience") == "You're starving! | Gus can see you."
  expect twin.served() == 0 and twin.swimmers[0].fish == :pia
}

test "the gauge shows a reserve only while there is one, rounded up" {
  // The first has a reserve of 1.3%, and the second a belly of 99.3%.
  (belly, shown) = each(
    (samples.with_crumbs(450_000, reserve: 5700), "Belly | 100% | Reserve | 2%"),
    (samples.with_crumbs(446_700), "Belly | 100%"),
  )
  expect text_of(driver.start_day(first_dusk(belly: belly)), ".belly span, .belly b") == shown
}

test "the cleaner isn't starving until the reserve is gone, and another try has it back" {
  set_time_limit(2m)
  tab = driver.start_day(first_dusk(belly: samples.fed(40, reserve: 20)))
  wait(30s)
  expect text_of(tab, "#belly, #reserve") == "2% | 20%" and not tab.is_visible("You're starving!")
  wait(1750ms)
  expect text_of(tab, "#belly, #reserve") == "20%" and not tab.is_visible("You're starving!")
  wait(15500ms)
  expect text_of(tab, "#belly, #advice") == "1% | You're starving!"
  wait(250ms)
  expect text_of(tab, "h1") == "You starved on day 2"
  wait(1s)
  tab.click("Try day 2 again")
  expect text_of(tab, "#belly, #reserve") == "40% | 20%"
  wait(50s)
  tab.click("New game")
  tab.click("Start over")
  expect text_of(tab, "#belly, #reserve") == "70%"
}

test "in any window, the reserve fits inside the belly's gauge, and moves nothing" {
  set_time_limit(2m)
  lean = driver.start_day(first_dusk(belly: samples.fed(100)))
  fat = driver.start_day(first_dusk(belly: samples.fed(100, reserve: 20)))
  layout = css("#reef, .gauge, .toolbar button")
  upright = [(320, 568), (360, 640), (390, 800), (430, 900), (820, 1100)]
  for (width, height) in upright[..] + [(568, 260), (667, 375), (932, 430), (1920, 1080)] {
    for tab in [lean, fat] { tab.resize(width, height) }
    expect fat.bounding_boxes(layout) == lean.bounding_boxes(layout)

    gauge = fat.bounding_box(css(".belly"))
    parts = fat.bounding_boxes(css(".belly span, .belly b, .belly .bar"))
    for i, part in parts {
      expect gauge.x < part.x and part.x + part.width < gauge.x + gauge.width
      expect parts[..i].all(other => not part.overlaps(other))
    }

    expect text_of(fat, "#belly, #reserve") == "100% | 20%"
    expect fat.bounding_box(css(".reserve .bar div")).width >= 20.0
    for other in fat.bounding_boxes(css(".gauge:not(.belly), .toolbar button")) {
      expect not other.overlaps(gauge)
    }
  }
}

test "the reserve is seen sliding into the belly, and the cue is soon gone" {
  set_time_limit(2m)
  tab = driver.start_day(first_dusk(belly: samples.fed(1, reserve: 20)))
  tab.click("Mute")  // This turns the sound back on, so that it's played too.
  wait(500ms)
  expect tab.count(css(".refill")) == 0
  wait(500ms)
  (bar, setting_out) = (tab.bounding_box(css(".belly .bar")), tab.bounding_box(css(".refill")))
  expect setting_out.x > bar.x + bar.width / 3.0 and setting_out.y == bar.y
  wait(750ms)
  expect tab.bounding_box(css(".refill")).x == bar.x
  wait(750ms)
  expect tab.count(css(".refill")) == 0
}

test "the gauges run six times as fast while nobody's here" {
  set_time_limit(2m)
  var morning = Career { ..Career(7), days: 1, belly: samples.fed(100) }
  for fish in Fish.all.filter(it => it.first_day <= 2 and it != :pia) {
    morning.chronicle.add_incident(samples.incident(:bit, fish))
  }

  tab = driver.start_day(morning)
  wait(33s)
  expect text_of(tab, "#belly, #daylight, #audience")
    == "49% | 35 s | Nobody's here, and the hours slip by."
  wait(1s)
  expect text_of(tab, "#belly, #daylight") == "41% | 29 s"
}

test "the belly's gauge turns red at 25%, whatever is in reserve" {
  belly = samples.fed(28, reserve: each(0, 20))
  tab = driver.start_day(Career { ..Career(7), days: 1, belly })
  wait(2s)
  expect text_of(tab, "#belly") == "26%" and tab.count(css(".belly.low")) == 0
  wait(750ms)
  expect text_of(tab, "#belly") == "25%" and tab.count(css(".belly.low")) == 1
}
