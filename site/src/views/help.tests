// What the page says about cover is checked against the places themselves.
import test_tabs { css }
import ../art/easel { Easel }
import ../driver
import ../play/career { Career }
import ../play/poses
import ../play/reef { point_of }
import ../rules/fish { Fish }
import ../rules/sight
import ../rules/tide { Tide }

with test_tabs, Easel = driver.NoPaint {}

const numbers = ["no", "one", "two", "three", "four", "five", "six"]

type View = clear | partial | blocked

// What the rocks leave of the station's middle, to any fish that waits at this berth.
fn view_from(berth: Size, venue: Venue) -> View {
  eyes = Fish.all.flat_map(fish => poses.hovering(fish, :waiting(berth), 1.0).map(it => it.eye()))
  seen =
    eyes.count(eye => sight.is_clear(point_of(eye), point_of(reef.station), reef.rocks_at(venue)))
  if seen == 0 { :blocked } else if seen == eyes.size { :clear } else { :partial }
}

// Rocks may be said to hide you only where a berth's view never depends on who waits there, or
// when.
fn truth_about(venue: Venue) -> Text {
  if reef.rocks_at(venue).is_empty() { return "There are no rocks" }
  views = List.filled_by(reef.berths.size, berth => view_from(berth, venue))
  if not views.has(:partial) {
    hidden = numbers[views.count(view => view == :blocked)]
    return "Rocks hide the station's middle from {hidden} of the six berths"
  }

  expect views[4..].all(view => view != :clear)
  "Rocks give only some cover from the lower berths, so watch the beams"
}

fn sentences_about_cover(texts: [Text]) -> List<Text> {
  sentences =
    texts.flat_map(text => text.replace(" | ", ".").split('.').list().map(it => Text(it.trim())))
  sentences.filter(
    it => ["rock", "shoal", "hid", "cover"].any(word => it.lower_ascii().contains(word))
  )
}

test "the pause screen promises each place just the cover that it has" {
  set_time_limit(2m)
  tab = driver.start_first_day()
  tab.press("p")
  for venue in Venue.all {
    about = tab.texts(css(".places li:nth-child({Int(venue) + 1})"))
    expect sentences_about_cover(about) == [truth_about(venue)]
  }

  expect sentences_about_cover([tab.screen()]).size == Venue.all.size
}

test "the first screen and dusk promise no cover but the shoals that there will be" {
  day = each(2, 3, 4, 5)
  tab = driver.open_saved(Career { ..Career(7), days: day - 1 })
  expect sentences_about_cover([tab.screen()]) == ["Rocks and shoals block the view"]
  tab.click("Continue your game")
  shoals = numbers[reef.shoals(Tide.on(day), 0.0).size]
  promises = sentences_about_cover([tab.screen()])
  expect promises.size == Int(day >= 4) and promises.all(it => it.contains("{shoals} shoal"))
}
