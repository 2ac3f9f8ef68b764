// The pause screen. What the page says about cover is checked against the places themselves.
import test_tabs { css, wait }
import ../art/easel { Easel }
import ../driver { nip, start_first_day, text_of }
import ../play/career { Career }
import ../play/poses
import ../play/reef { at, point_of }
import ../rules/fish { Fish }
import ../rules/sight
import ../rules/tide { Tide }

with test_tabs, Easel = driver.NoPaint {}

const numbers = ["no", "one", "two", "three", "four", "five", "six"]

type View = clear | partial | blocked

// What the rocks leave of the station's middle, to any fish that waits at this berth.
fn view_from(berth: Size, venue: Venue) -> View {
  eyes = Fish.all.flat_map(fish => poses.hovering(fish, :waiting(berth), 1.0).map(it => it.eye()))
  seen =
    eyes.count(eye => sight.is_clear(point_of(eye), point_of(reef.station), reef.rocks_at(venue)))
  if seen == 0 { :blocked } else if seen == eyes.size { :clear } else { :partial }
}

// Rocks may be said to hide you only where a berth's view never depends on who waits there, or
// when.
fn truth_about(venue: Venue) -> Text {
  if reef.rocks_at(venue).is_empty() { return "There are no rocks" }
  views = List.filled_by(reef.berths.size, berth => view_from(berth, venue))
  if not views.has(:partial) {
    hidden = numbers[views.count(view => view == :blocked)]
    return "Rocks hide the station's middle from {hidden} of the six berths"
  }

  expect views[4..].all(view => view != :clear)
  "Rocks give only some cover from the lower berths, so watch the beams"
}

fn sentences_about_cover(texts: [Text]) -> List<Text> {
  sentences =
    texts.flat_map(text => text.replace(" | ", ".").split('.').list().map(it => Text(it.trim())))
  sentences.filter(
    it => ["rock", "shoal", "hid", "cover"].any(word => it.lower_ascii().contains(word))
  )
}

test "nothing happens while the game is paused" {
  tab = start_first_day()
  wait(3500ms)
  expect text_of(tab, "#belly, #daylight") == "68% | 72 s"
  tab.press("p")
  wait(30s)
  expect text_of(tab, ".help li").contains("Stealing a bite: −8 if felt, −5 if seen")
  tab.press("p")
  expect text_of(tab, "#belly, #daylight") == "68% | 72 s"
  wait(2s)
  expect text_of(tab, "#daylight") == "70 s"
}

test "leaving the tab pauses the game, as the button does" {
  tab = start_first_day()
  tab.click("Pause")
  tab.click("Resume")
  expect not tab.is_visible("Resume")
  tab.hide()
  tab.show()
  expect tab.is_visible("Resume")
}

test "the pause screen says who can be won back" {
  tab = start_first_day()
  tab.press("p")
  expect text_of(tab, ".help ul + p").starts_with(
    "A fish stays away once its trust falls to −5. A local still swims past and can be won back, and a visitor only until it has left the picture."
  )
}

test "the pause screen explains the reserve" {
  tab = start_first_day()
  tab.press("p")
  expect text_of(tab, "#about-reserve")
    == "What doesn't fit in your belly is kept as fat, up to 20% of a belly, and any more is wasted. "
      + "When your belly runs out, the whole reserve moves into it. "
      + "You keep it overnight, and starve only when both are empty."
}

test "the pause screen says when a card warns" {
  tab = start_first_day()
  tab.press("p")
  expect text_of(tab, "#about-warning").starts_with(
    "A card says “You'd starve here” if your belly, your reserve, every parasite and every bite, less one parasite for each client, couldn't get you to dusk. "
      + "It also says so if your belly and your reserve would be gone by the time that you can nip the first client, about half a second into the day."
  )
}

test "the pause screen explains the places" {
  tab = start_first_day()
  tab.press("p")
  expect tab.texts(css(".places li")) == [
    "The Coral Head: Locals and visitors come. Rocks give only some cover from the lower berths, so watch the beams.",
    "The Grotto: Only locals come, and you burn 40% less. Rocks hide the station's middle from five of the six berths.",
    "The Sandbar: Each client brings 2 more parasites, up to 7, but you burn 40% more. There are no rocks.",
  ]
}

test "the pause screen promises each place just the cover that it has" {
  set_time_limit(2m)
  tab = start_first_day()
  tab.press("p")
  for venue in Venue.all {
    about = tab.texts(css(".places li:nth-child({Int(venue) + 1})"))
    expect sentences_about_cover(about) == [truth_about(venue)]
  }

  expect sentences_about_cover([tab.screen()]).size == Venue.all.size
}

test "the first screen and dusk promise no cover but the shoals that there will be" {
  day = each(2, 3, 4, 5)
  tab = driver.open_saved(Career { ..Career(7), days: day - 1 })
  expect sentences_about_cover([tab.screen()]) == ["Rocks and shoals block the view"]
  tab.click("Continue your game")
  shoals = numbers[reef.shoals(Tide.on(day), 0.0).size]
  promises = sentences_about_cover([tab.screen()])
  expect promises.size == Int(day >= 4) and promises.all(it => it.contains("{shoals} shoal"))
}

test "a fish at the lowest berth on the left can see a bite, as the pause screen allows" {
  set_time_limit(2m)
  tab = driver.start_day(Career(8))
  wait(8s)
  nip(tab, at(587.0, 368.0))
  tab.press("p")
  about = text_of(tab, ".places li:first-child")
  tab.press("p")
  wait(70s)
  tab.type("Moment", "1")
  expect text_of(tab, "#deed, .home:nth-of-type(3)") == "Dot −5 | You bit Gus"
  dot = driver.saved_game(tab)?.chronicle.incidents[0].onlookers.first_where(it => it.fish == :dot)
  expect dot is some(onlooker) and (reef.place_of(onlooker.eye) - reef.berths[4]).length() < 100.0
  expect about.contains("only some cover from the lower berths")
}
