// Tests of the page as a whole.
import test_tabs { css, open_tab, wait }
import ./art/easel { Easel }
import ./driver { first_day_at, nip, start_first_day, text_of }
import ./play/autopilot
import ./play/career { Career }
import ./play/players

with test_tabs, Easel = driver.NoPaint {}

test "a first game starts afresh, however long the title has played" {
  set_time_limit(2m)
  tab = open_tab("/")
  tab.set_frame_rate(4)
  wait(4s)
  tab.click("Open the station")
  expect text_of(tab, "#belly, #day, #daylight") == "70% | Day 1 of 5 | 75 s"
  wait(15500ms)
  expect text_of(tab, "#belly, #daylight") == "59% | 60 s"
}

test "clicking a restless visitor brings it to the station, as the advice says" {
  tab = start_first_day()
  wait(7s)
  expect text_of(tab, "#advice") == "Pia won't wait long. Nip a waiting fish to serve it first."
  nip(tab, first_day_at(7s).swimmers[1].pose.center)
  wait(5s)
  expect text_of(tab, "#audience") == "Pia has 5 parasites left."
}

test "a visitor that's ignored at the station gives up, and the next in line gets it" {
  set_time_limit(2m)
  tab = start_first_day()
  wait(4s)
  nip(tab, first_day_at(4s).swimmers[1].pose.center)
  wait(11750ms)
  expect text_of(tab, "#audience") == "Pia has 5 parasites left."
  wait(500ms)
  expect text_of(tab, "#audience") == "Gus has 5 parasites left."
  driver.open_story_at_dusk(tab, :pia)
  expect text_of(tab, ".visits li")
    == "Day 1 at the Coral Head: 0 of 5 parasites picked. Gave up waiting."
  expect text_of(tab, ".memories button > *")
    == "Day 1 at the Coral Head: You kept me waiting too long. | −2 | → −2"
}

test "on a phone, every screen fits and a tap picks a parasite" {
  set_time_limit(2m)
  tab = driver.open_saved(Career(7), has_touch: true)
  tab.resize(390, 800)
  expect not tab.overflows_horizontally(css("html"))
  tab.tap("Open the station")
  wait(3s)
  spot = autopilot.places_of(first_day_at(3s), :parasite)[0] * (390.0 / 1280.0)
  tab.finger_down(css("#reef"), spot.x, spot.y)
  tab.finger_up()
  wait(500ms)
  expect text_of(tab, "#belly") == "70%" and not tab.overflows_horizontally(css("html"))

  driver.save(tab, players.play(2, :sly, 60))
  tab.reload()
  tab.tap("Continue your game")
  tab.tap(css(".home:nth-of-type(11)"))
  expect text_of(tab, "#who") == "Opal, a visiting parrotfish"
  expect not tab.overflows_horizontally(css("html"))
}

test "muting outlasts a reload" {
  tab = open_tab("/")
  tab.click("Open the station")
  tab.click("Mute")
  tab.reload()
  tab.click("Open the station")
  expect tab.attribute("Mute", "aria-pressed") == "true"
  tab.press("m")
  expect tab.attribute("Mute", "aria-pressed") == "false"
}

test "a bite is held against the cleaner by just those who were said to see it" {
  set_time_limit(2m)
  tab = start_first_day()
  tab.click("Mute")  // This turns the sound back on, so that it's played too.
  wait(5500ms)
  nip(tab, autopilot.places_of(first_day_at(5500ms), :parasite)[0])
  slime = autopilot.places_of(first_day_at(6500ms), :slime).min_by(place => place.x)
    else panic("there's no slime")
  driver.point(tab, slime)
  wait(500ms)

  // Pia and Dot are in open water, and Morag is behind the rocks.
  expect text_of(tab, "#audience") == "Pia and Dot can see you."
  nip(tab, slime)
  wait(70s)
  tab.reload()
  tab.click("Continue your game")
  tab.type("Moment", "1")
  expect text_of(tab, ".account li")
    == "Gus felt it: −8. | Pia and Dot saw it: −5. | Morag had no clear view."
  tab.click(css(".home:first-of-type"))
  expect text_of(tab, "#stance, .visits li")
    == "Shuns you | Day 1 at the Coral Head: 1 of 5 parasites picked, 1 bite. Station closed."
}

test "no run of clicks, keys and reloads breaks the page" {
  set_time_limit(2m)
  driver.open_second_evening().run_random_steps(80)
}
