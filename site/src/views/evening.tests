import test_tabs { BrowserTab }
import ../art/easel { Easel }
import ../driver { text_of }
import ../play/players

with test_tabs, Easel = driver.NoPaint {}

test "the figures at dusk are for that day alone" {
  tab = driver.open_second_evening()
  expect text_of(tab, "h1") == "Dusk on day 2"
  expect text_of(tab, ".figures dd") == "70% | 7 | 1 of 3 | 2 | 1 | 7 of 9"
  expect text_of(tab, ".summary p").starts_with("Tomorrow: a cold current.")
}

test "a new game has to be confirmed" {
  tab = driver.open_second_evening()
  tab.click("New game")
  tab.press("escape")
  expect tab.is_visible("Dusk on day 2")
  tab.click("New game")
  tab.click("Start over")
  expect text_of(tab, "#day") == "Day 1 of 5"
}

test "the last evening gives a verdict and a score" {
  tab = driver.open_saved(players.play(2, :honest, 60))
  tab.click("Continue your game")
  expect text_of(tab, "h1") == "The Saint of the Reef"

  // There were 35, 45, 63, 35 and 55 parasites, on 7, 9, 11, 12 and 12 clients.
  expect text_of(tab, ".figures dd") == "21% | 233 | 51 of 51 | 0 | 0 | 12 of 12"
  expect text_of(tab, ".summary p").contains("You scored 706: 466 for food")
  tab.click("Play again")
  expect text_of(tab, "#belly, #day") == "70% | Day 1 of 5"
}
