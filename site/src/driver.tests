// Steps that the page's tests share.
import browser
import json
import test_tabs { BrowserTab, TestColor, css, open_blank_tab, wait }
import ./art/easel { Easel }
import ./play/autopilot
import ./play/career { Career }
import ./play/players
import ./play/reef { Vector }
import ./play/save as saving { Save }
import ./play/shift { Shift }
import ./rules/chronicle { Visit }
import ./rules/fish { Fish }
import ./rules/samples { incident }
import ./rules/venue { Venue }

pub data NoPaint {}

pub NoPaint is Easel {
  fn pen_for(self, _canvas: HTMLCanvasElement) -> CanvasRenderingContext2D? { none }
}

const save_key = "cleaning-station"

pub fn save_of(game: Career, best_score: Int = 0) -> Text {
  "\{\"career\":{json.encode(game)},\"best_score\":{best_score}}"
}

pub fn sound_save() -> Text { save_of(players.honest_game(days: 2), best_score: 700) }

pub fn cut_save() -> Text {
  whole = sound_save()
  Text(whole.first_bytes(whole.size - 20))
}

// The page takes this for the work of another tab. One that was asleep wouldn't hear of it.
pub fn store(tab: BrowserTab, save: Str?, is_heard: Bool = true) {
  tab.store(:local, save_key, save, is_heard: is_heard)
}

pub fn save(tab: BrowserTab, game: Career, is_heard: Bool = true) {
  store(tab, save_of(game), is_heard: is_heard)
}

pub fn stored(tab: BrowserTab) -> Text? { tab.stored(:local, save_key) }

pub fn read_save(tab: BrowserTab) -> Save? { json.try_decode<Save>(try stored(tab)) }

pub fn saved_game(tab: BrowserTab) -> Career? { (try read_save(tab)).career }

// Opens the first screen. In a window of this size, a pixel of the canvas is a unit of the reef.
pub fn open_with(save: Str?, has_touch: Bool = false) -> BrowserTab {
  tab = open_blank_tab()
  if has_touch { tab.add_touch_screen() }
  tab.resize(1280, 720)
  tab.set_frame_rate(4)
  store(tab, save)
  tab.visit("/")

  // Sound needs a real browser, which is much slower than the simulated one.
  tab.press("m")
  tab
}

pub fn open_saved(game: Career, has_touch: Bool = false) -> BrowserTab {
  open_with(save_of(game), has_touch: has_touch)
}

pub fn open_dusk(game: Career, has_touch: Bool = false) -> BrowserTab {
  tab = open_saved(game, has_touch: has_touch)
  tab.click("Continue your game")
  tab
}

pub fn card(venue: Venue) -> Text { css(".choice:nth-of-type({Int(venue) + 1})") }

// Opens the page, and starts the game's next day at this place.
pub fn start_day(morning: Career, venue: Venue = :coral_head) -> BrowserTab {
  tab = open_saved(morning)
  if morning.days == 0 {
    tab.click("Open the station")
  } else {
    tab.click("Continue your game")
    if venue != morning.latest_venue() { tab.click(card(venue)) }
    tab.click("Start day {morning.days + 1}")
  }

  tab
}

pub fn start_first_day() -> BrowserTab { start_day(Career(7)) }

// A twin is the page's day over again, outside the page. It tells a test where things are.
fn run(edit twin: Shift, time: Duration) {
  for _ in 0..time.ms() * 60 / 1000 { twin.step() }
}

// The twin of the first day, if that's left alone.
pub fn first_day_at(time: Duration) -> Shift {
  var twin = Career(7).open(1, :coral_head)
  run(edit twin, time)
  twin
}

pub fn wait_in_both(edit twin: Shift, time: Duration) {
  wait(time)
  run(edit twin, time)
}

pub fn click_in_both(tab: BrowserTab, edit twin: Shift, place: Vector) {
  click(tab, place)
  twin.order(:nip_at(place))
}

pub fn point(tab: BrowserTab, place: Vector) { tab.point_at(css("#reef"), place.x, place.y) }

pub fn click(tab: BrowserTab, place: Vector) {
  point(tab, place)
  tab.pointer_down()
  tab.pointer_up()
}

// This takes half a second.
pub fn nip(tab: BrowserTab, place: Vector) {
  click(tab, place)
  wait(500ms)
}

// Does no more for the rest of the day, and then chooses the fish on the map.
pub fn open_story_at_dusk(tab: BrowserTab, fish: Fish) {
  wait(76s)
  tab.click(css(".home:nth-of-type({Int(fish) + 1})"))
}

// This plays the first 24 seconds. With a full belly, their three bites last until dusk.
pub fn last_out_fifth_day() -> BrowserTab {
  morning = Career { ..players.honest_game(days: 4), belly: samples.fed(100, reserve: 20) }
  tab = start_day(morning)
  var twin = morning.open(5, :coral_head)
  for _ in 0..3 {
    wait_in_both(edit twin, 7500ms)
    click_in_both(tab, edit twin, autopilot.places_of(twin, :slime)[0])
    wait_in_both(edit twin, 500ms)
  }

  tab
}

pub fn text_of(tab: BrowserTab, selector: Str) -> Text { tab.texts(css(selector)).join(" | ") }

// `place` is in the picture's own units, of which there are `width` across the canvas.
pub fn color_at(tab: BrowserTab, canvas: Str, place: Vector, width: F64 = reef.width) -> TestColor {
  scale = tab.bounding_box(css(canvas)).width / width
  tab.color_at(css(canvas), place.x * scale, place.y * scale)
}

pub fn is_sand(color: TestColor) -> Bool { color.r > 220 and color.g > 190 and color.b < color.g }

// Trust comes to 3 for Gus, −7 for Pia, −5 for Dot, −4 for Morag and −2 for Zip.
pub fn open_second_evening() -> BrowserTab {
  incidents = [
    incident(:cleaned, :gus, seen_by: [:pia], hidden_from: [:dot]),
    incident(:bit, :pia, seen_by: [:morag], hidden_from: [:gus, :dot], day: 2),
    incident(:bit, :dot, hidden_from: [:gus], day: 2),
    incident(:cleaned, :dot, seen_by: [:morag], day: 2),
  ]
  visits = [
    Visit { fish: :zip, day: 1, brought: 5, picked: 0, bites: 0, ending: :gave_up },
    Visit { fish: :gus, day: 1, brought: 5, picked: 5, bites: 0, ending: :spotless },
    Visit { fish: :pia, day: 2, brought: 5, picked: 2, bites: 1, ending: :bolted },
    Visit { fish: :dot, day: 2, brought: 5, picked: 5, bites: 1, ending: :spotless },
    Visit { fish: :gus, day: 2, brought: 6, picked: 0, bites: 0, ending: :closed },
  ]
  var saved = Career { ..Career(7), days: 2 }
  saved.chronicle.add_incident(incident(:ignored, :zip))
  for next in incidents { saved.chronicle.add_incident(next) }
  for visit in visits { saved.chronicle.add_visit(visit) }

  open_dusk(saved)
}
