import test_tabs { BrowserTab, css, open_tab, wait }
import ./art/easel { Easel }
import ./driver { first_day_at, nip, start_first_day, text_of }
import ./play/autopilot
import ./play/career { Career }
import ./play/players
import ./play/reef { at }
import ./rules/chronicle { Visit }
import ./rules/samples

with test_tabs, Easel = driver.NoPaint {}

test "a first game starts afresh, however long the title has played" {
  set_time_limit(2m)
  tab = open_tab("/")
  tab.set_frame_rate(4)
  wait(4s)
  tab.click("Open the station")
  expect text_of(tab, "#belly, #day, #daylight") == "70% | Day 1 of 5 | 75 s"
  wait(15500ms)
  expect text_of(tab, "#belly, #daylight") == "59% | 60 s"
}

test "a parasite that's clicked twice is eaten once" {
  tab = start_first_day()
  wait(3s)
  expect text_of(tab, "#belly") == "68%"
  nip(tab, autopilot.places_of(first_day_at(3s), :parasite)[0])
  expect text_of(tab, "#belly") == "70%"
  nip(tab, autopilot.places_of(first_day_at(3500ms), :parasite)[0])
  expect text_of(tab, "#belly") == "70%"
}

test "clicking a restless visitor brings it to the station, as the advice says" {
  tab = start_first_day()
  wait(7s)
  expect text_of(tab, "#advice") == "Pia won't wait long. Nip a waiting fish to serve it first."
  nip(tab, first_day_at(7s).swimmers[1].pose.center)
  wait(5s)
  expect text_of(tab, "#audience") == "Pia has 5 parasites left."
}

test "a visitor that's ignored at the station gives up, and the next in line gets it" {
  set_time_limit(2m)
  tab = start_first_day()
  wait(4s)
  nip(tab, first_day_at(4s).swimmers[1].pose.center)
  wait(11750ms)
  expect text_of(tab, "#audience") == "Pia has 5 parasites left."
  wait(500ms)
  expect text_of(tab, "#audience") == "Gus has 5 parasites left."
  driver.open_story_at_dusk(tab, :pia)
  expect text_of(tab, ".visits li")
    == "Day 1 at the Coral Head: 0 of 5 parasites picked. Gave up waiting."
  expect text_of(tab, ".memories button > *")
    == "Day 1 at the Coral Head: You kept me waiting too long. | −2 | → −2"
}

test "a finished day outlasts a reload" {
  tab = start_first_day()
  wait(76s)
  tab.press("space")
  expect tab.is_visible("Dusk on day 1")
  tab.reload()
  tab.click("Continue your game")
  tab.click("Start day 2")
  expect text_of(tab, "#belly, #day") == "15% | Day 2 of 5"
}

test "a later day is saved on top of the earlier ones, just as it was played" {
  set_time_limit(2m)

  // A full belly lasts the second day with no nips.
  morning = players.first_dusk(belly: samples.fed(100, reserve: 5))
  tab = driver.start_day(morning)
  wait(20s)
  tab.reload()
  expect driver.saved_game(tab) == morning

  tab.click("Continue your game")
  tab.click("Start day 2")
  var twin = morning.open(2, :coral_head)
  driver.wait_in_both(edit twin, 76s)
  expect twin.chronicle.visits.size == 7 + 9
  expect driver.saved_game(tab)
    == Career { seed: 2, days: 2, belly: twin.belly, chronicle: twin.chronicle }
}

test "a cleaner that starves can try the day again" {
  saved = players.honest_game(days: 4)
  tab = driver.start_day(saved)
  wait(28s)
  expect driver.saved_game(tab) == saved
  tab.click("Try day 5 again")
  expect text_of(tab, "#belly, #day") == "{saved.belly.percent()}% | Day 5 of 5"
}

test "a day doesn't overwrite a game that another tab has taken further" {
  tab = start_first_day()
  driver.save(tab, players.play(7, :honest, 60, days: 3))
  wait(76s)
  expect tab.is_visible("Dusk on day 3")
  expect tab.is_visible("The game moved on in another tab, so this day doesn't count.")
}

test "of two tabs that reach dusk together, one saves its day, and the other shows that one" {
  set_time_limit(2m)
  (one, other) = (start_first_day(), open_tab("/"))
  other.set_frame_rate(4)
  other.click("Open the station")
  wait(3s)
  nip(other, autopilot.places_of(first_day_at(3s), :parasite)[0])
  wait(73s)
  notice = "The game moved on in another tab, so this day doesn't count."
  expect one.is_visible(notice) != other.is_visible(notice)
  belly = if one.is_visible(notice) { 17 } else { 15 }
  for tab in [one, other] {
    expect text_of(tab, "h1, .figures div:first-child dd") == "Dusk on day 1 | {belly}%"
    expect driver.saved_game(tab)?.belly.percent() == belly
  }
}

test "a day doesn't overwrite another tab's game, even one that this tab hasn't heard of" {
  other = each(players.play(7, :honest, 60, days: 1), Career(8))
  tab = start_first_day()
  driver.save(tab, other, is_heard: false)
  wait(76s)
  expect driver.saved_game(tab) == other
  expect tab.is_visible("The game moved on in another tab, so this day doesn't count.")
}

test "opening the station doesn't erase a game that this tab hasn't heard of" {
  set_time_limit(2m)
  other = players.play(7, :honest, 60, days: 3)
  tab = open_tab("/")
  tab.press("m")
  driver.save(tab, other, is_heard: false)
  tab.click("Open the station")
  expect driver.saved_game(tab) == other
  expect tab.is_visible("Dusk on day 3")
}

test "playing again doesn't erase a game that this tab hasn't heard of" {
  other = players.play(7, :honest, 60, days: 3)
  tab = driver.open_dusk(players.honest_game())
  driver.save(tab, other, is_heard: false)
  tab.click("Play again")
  expect driver.saved_game(tab) == other
  expect tab.is_visible("Dusk on day 3")
  expect tab.is_visible("The game moved on in another tab, so no new one was started.")
}

test "a tab in which the cleaner starved doesn't hide a game that another tab has saved since" {
  tab = driver.start_day(players.honest_game(days: 4))
  wait(28s)
  expect text_of(tab, "h1") == "You starved on day 5"
  driver.save(tab, players.play(7, :honest, 60, days: 3))
  expect text_of(tab, "h1") == "Dusk on day 3"
}

test "starting over doesn't erase a game that was saved while the question was open" {
  other = players.play(9, :honest, 60, days: 3)
  tab = driver.open_second_evening()
  tab.click("New game")
  driver.save(tab, other)
  tab.click("Start over")
  expect driver.saved_game(tab) == other
  expect tab.is_visible("The game moved on in another tab, so no new one was started.")
}

test "a click that's too late for Pause doesn't erase the game that has just been won" {
  set_time_limit(2m)
  tab = driver.last_out_fifth_day()
  tab.point_at("Pause", 12.0, 26.0)
  expect test_tabs.becomes_true(55s, () => tab.is_visible("Play again"))
  tab.pointer_down()
  tab.pointer_up()
  expect driver.saved_game(tab)?.days == 5 and tab.is_visible("Play again")
}

test "a save with more bites than can be added up doesn't keep the player from a new game" {
  var damaged = Career { ..Career(7), days: 5 }
  visit = Visit { fish: :rio, day: 2, brought: 5, picked: 0, bites: 1 << 55, ending: :bolted }
  for _ in 0..30 { damaged.chronicle.add_visit(visit) }
  tab = driver.open_saved(damaged)
  tab.click(css(".briefing button"))
  expect text_of(tab, "#belly, #day") == "70% | Day 1 of 5"
}

test "the game goes on when nothing can be saved" {
  set_time_limit(2m)
  tab = open_tab("/")
  tab.set_frame_rate(4)
  tab.set_storage_full(true)
  tab.click("Open the station")
  wait(76s)
  tab.click("Start day 2")
  expect text_of(tab, "#belly, #day") == "15% | Day 2 of 5"
}

test "nothing happens while the game is paused" {
  tab = start_first_day()
  wait(3500ms)
  expect text_of(tab, "#belly, #daylight") == "68% | 72 s"
  tab.press("p")
  wait(30s)
  expect text_of(tab, ".help li").contains("Stealing a bite: −8 if felt, −5 if seen")
  tab.press("p")
  expect text_of(tab, "#belly, #daylight") == "68% | 72 s"
  wait(2s)
  expect text_of(tab, "#daylight") == "70 s"
}

test "the pause screen says who can be won back" {
  tab = start_first_day()
  tab.press("p")
  expect text_of(tab, ".help ul + p").starts_with(
    "A fish stays away once its trust falls to −5. A local still swims past and can be won back, and a visitor only until it has left the picture."
  )
}

test "the pause screen explains the reserve" {
  tab = start_first_day()
  tab.press("p")
  expect text_of(tab, "#about-reserve")
    == "What doesn't fit in your belly is kept as fat, up to 20% of a belly, and any more is wasted. "
      + "When your belly runs out, the whole reserve moves into it. "
      + "You keep it overnight, and starve only when both are empty."
}

test "the pause screen says when a card warns" {
  tab = start_first_day()
  tab.press("p")
  expect text_of(tab, "#about-warning").starts_with(
    "A card says “You'd starve here” if your belly, your reserve, every parasite and every bite, less one parasite for each client, couldn't get you to dusk. "
      + "It also says so if your belly and your reserve would be gone by the time that you can nip the first client, about half a second into the day."
  )
}

test "the pause screen explains the places" {
  tab = start_first_day()
  tab.press("p")
  expect tab.texts(css(".places li")) == [
    "The Coral Head: Locals and visitors come. Rocks give only some cover from the lower berths, so watch the beams.",
    "The Grotto: Only locals come, and you burn 40% less. Rocks hide the station's middle from five of the six berths.",
    "The Sandbar: Each client brings 2 more parasites, up to 7, but you burn 40% more. There are no rocks.",
  ]
}

test "a fish at the lowest berth on the left can see a bite, as the pause screen allows" {
  set_time_limit(2m)
  tab = driver.start_day(Career(8))
  wait(8s)
  nip(tab, at(587.0, 368.0))
  tab.press("p")
  about = text_of(tab, ".places li:first-child")
  tab.press("p")
  wait(70s)
  tab.type("Moment", "1")
  expect text_of(tab, "#deed, .home:nth-of-type(3)") == "Dot −5 | You bit Gus"
  dot = driver.saved_game(tab)?.chronicle.incidents[0].onlookers.first_where(it => it.fish == :dot)
  expect dot is some(onlooker) and (reef.place_of(onlooker.eye) - reef.berths[4]).length() < 100.0
  expect about.contains("only some cover from the lower berths")
}

test "leaving the tab pauses the game, as the button does" {
  tab = start_first_day()
  tab.click("Pause")
  tab.click("Resume")
  expect not tab.is_visible("Resume")
  tab.hide()
  tab.show()
  expect tab.is_visible("Resume")
}

test "Space nips where the wrasse is, and a grouper bites back" {
  tab = start_first_day()
  driver.point(tab, autopilot.places_of(first_day_at(6s), :slime)[0])
  wait(6s)
  expect text_of(tab, "#belly") == "66%"
  tab.press("space")
  wait(250ms)
  expect text_of(tab, "#belly, #advice") == "76% | Groupers and eels bite back."
}

test "on a phone, every screen fits and a tap picks a parasite" {
  set_time_limit(2m)
  tab = driver.open_saved(Career(7), has_touch: true)
  tab.resize(390, 800)
  expect not tab.overflows_horizontally(css("html"))
  tab.tap("Open the station")
  wait(3s)
  spot = autopilot.places_of(first_day_at(3s), :parasite)[0] * (390.0 / 1280.0)
  tab.finger_down(css("#reef"), spot.x, spot.y)
  tab.finger_up()
  wait(500ms)
  expect text_of(tab, "#belly") == "70%" and not tab.overflows_horizontally(css("html"))

  driver.save(tab, players.play(2, :sly, 60))
  tab.reload()
  tab.tap("Continue your game")
  tab.tap(css(".home:nth-of-type(11)"))
  expect text_of(tab, "#who") == "Opal, a visiting parrotfish"
  expect not tab.overflows_horizontally(css("html"))
}

test "muting outlasts a reload" {
  tab = open_tab("/")
  tab.click("Open the station")
  tab.click("Mute")
  tab.reload()
  tab.click("Open the station")
  expect tab.attribute("Mute", "aria-pressed") == "true"
  tab.press("m")
  expect tab.attribute("Mute", "aria-pressed") == "false"
}

test "a bite is held against the cleaner by just those who were said to see it" {
  set_time_limit(2m)
  tab = start_first_day()
  tab.click("Mute")  // This turns the sound back on, so that it's played too.
  wait(5500ms)
  nip(tab, autopilot.places_of(first_day_at(5500ms), :parasite)[0])
  slime = autopilot.places_of(first_day_at(6500ms), :slime).min_by(place => place.x)
    else panic("there's no slime")
  driver.point(tab, slime)
  wait(500ms)

  // Pia and Dot are in open water, and Morag is behind the rocks.
  expect text_of(tab, "#audience") == "Pia and Dot can see you."
  nip(tab, slime)
  wait(70s)
  tab.reload()
  tab.click("Continue your game")
  tab.type("Moment", "1")
  expect text_of(tab, ".account li")
    == "Gus felt it: −8. | Pia and Dot saw it: −5. | Morag had no clear view."
  tab.click(css(".home:first-of-type"))
  expect text_of(tab, "#stance, .visits li")
    == "Shuns you | Day 1 at the Coral Head: 1 of 5 parasites picked, 1 bite. Station closed."
}

test "no run of clicks, keys and reloads breaks the page" {
  set_time_limit(2m)
  driver.open_second_evening().run_random_steps(80)
}
