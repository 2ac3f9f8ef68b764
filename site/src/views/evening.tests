import test_tabs { wait }
import ../art/easel { Easel }
import ../driver { text_of }
import ../play/career { Career }
import ../play/players

with test_tabs, Easel = driver.NoPaint {}

test "the figures at dusk are for that day alone" {
  tab = driver.open_second_evening()
  expect text_of(tab, "h1") == "Dusk on day 2"
  expect text_of(tab, ".figures dd") == "70% | 7 | 1 of 3 | 2 | 1 | 7 of 9"
  expect text_of(tab, ".summary p").starts_with("Tomorrow: a cold current.")
}

test "a new game has to be confirmed" {
  tab = driver.open_second_evening()
  tab.click("New game")
  tab.press("escape")
  expect tab.is_visible("Dusk on day 2")
  tab.click("New game")
  tab.click("Start over")
  expect text_of(tab, "#day") == "Day 1 of 5"
}

test "the last evening gives a verdict and a score" {
  tab = driver.open_saved(players.play(2, :honest, 60))
  tab.click("Continue your game")
  expect text_of(tab, "h1") == "The Saint of the Reef"

  // There were 35, 45, 63, 35 and 55 parasites, on 7, 9, 11, 12 and 12 clients.
  expect text_of(tab, ".figures dd") == "21% | 233 | 51 of 51 | 0 | 0 | 12 of 12"
  expect text_of(tab, ".summary p").contains("You scored 706: 466 for food")
  tab.click("Play again")
  expect text_of(tab, "#belly, #day") == "70% | Day 1 of 5"
}

test "going back to a moment shows who knew of it, and the trust as it then stood" {
  tab = driver.open_second_evening()
  expect text_of(tab, "#when, #deed") == "Day 2 · moment 5 of 5 | You picked Dot clean"
  expect tab.is_disabled("Later")
  tab.type("Moment", "3")
  expect text_of(tab, "#deed, .account li")
    == "You bit Pia | Pia felt it: −8. | Morag saw it: −5. | Gus and Dot had no clear view."
  expect text_of(tab, ".home").starts_with("Gus +3 | Pia −7 | Dot 0 | Morag −5 | Zip −2")
  tab.click("Later")
  expect text_of(tab, ".account li")
    == "Dot felt it: −8. | Nobody else saw it. | Gus had no clear view."
}

test "a replay runs from the first moment to the last, unless the player steps in" {
  tab = driver.open_second_evening()
  tab.click("Replay")
  expect text_of(tab, "#deed") == "You kept Zip waiting too long"
  tab.click("Later")
  wait(10s)
  expect text_of(tab, "#when") == "Day 1 · moment 2 of 5"
  tab.click("Replay")
  wait(10s)
  expect text_of(tab, "#when") == "Day 2 · moment 5 of 5" and tab.is_visible("Replay")
}

test "the evening follows a new game that another tab starts" {
  tab = driver.open_second_evening()
  driver.save(tab, Career(8))
  expect text_of(tab, "h1") == "A new game"
  expect tab.is_visible("Nothing has happened yet that a fish would remember.")
  tab.click("Start day 1")
  expect text_of(tab, "#day") == "Day 1 of 5"
}
