import test_tabs { wait }
import ../art/easel { Easel }
import ../driver { text_of }
import ../play/players
import ../rules/samples

with test_tabs, Easel = driver.NoPaint {}

const first_two_figures = ".figures div:nth-child(-n + 2) > *"

test "the figures at dusk are for that day alone" {
  tab = driver.open_second_evening()
  expect text_of(tab, "h1") == "Dusk on day 2"
  expect text_of(tab, ".figures dd") == "70% | 7 | 1 of 3 | 2 | 1 | 2 of 4"
  expect text_of(tab, ".summary p").starts_with("Tomorrow: a cold current.")
}

test "a belly that runs out at the day's last instant is saved by a reserve, and only by one" {
  set_time_limit(2m)
  (reserve, shown) = each(
    (10, "Dusk on day 2 | Belly | 10% | Parasites today | 0"),
    (0, "You starved on day 2 | Belly | 0% | Parasites in all | 35"),
  )
  tab = driver.start_day(
    players.first_dusk(belly: samples.fed(57, reserve: reserve)),
    venue: :grotto,
  )
  wait(76s)
  expect text_of(tab, "h1, {first_two_figures}") == shown
}

test "dusk shows the reserve beside the belly, and it's saved with the day" {
  set_time_limit(2m)
  tab = driver.start_day(players.first_dusk(belly: samples.fed(80, reserve: 12)), venue: :grotto)
  wait(76s)
  expect text_of(tab, first_two_figures) == "Belly | 23% | Reserve | 12%"
  tab.reload()
  tab.click("Continue your game")
  expect text_of(tab, first_two_figures) == "Belly | 23% | Reserve | 12%"
  tab.click("Start day 3")
  expect text_of(tab, "#belly, #reserve, #day") == "23% | 12% | Day 3 of 5"
}

test "a cleaner that starves for want of clients is told so" {
  greedy = players.play(2, :greedy, 60, days: 1)
  tab = driver.start_day(Career { ..greedy, belly: samples.fed(greedy.belly.percent()) })
  wait(70s)
  expect text_of(tab, "h1") == "You starved on day 2"
  expect text_of(tab, ".summary p").starts_with("Too few fish still trust you.")
}

test "a new game has to be confirmed" {
  tab = driver.open_second_evening()
  tab.click("New game")
  tab.press("escape")
  expect tab.is_visible("Dusk on day 2")
  tab.click("New game")
  tab.click("Start over")
  expect text_of(tab, "#day") == "Day 1 of 5"
}

test "the last evening gives a verdict and a score" {
  tab = driver.open_dusk(players.honest_game())
  expect text_of(tab, "h1") == "The Saint of the Reef"

  // There were 35, 45, 63, 35 and 55 parasites, on 7, 9, 11, 12 and 12 clients.
  expect text_of(tab, ".figures dd") == "21% | 6% | 233 | 51 of 51 | 0 | 0 | 12 of 12"
  expect text_of(tab, ".summary p").contains("You scored 706: 466 for food")
  tab.click("Play again")
  expect text_of(tab, "#belly, #day") == "70% | Day 1 of 5"
}

test "a worse game doesn't lower the best score, and nor does playing again" {
  tab = driver.open_with(driver.save_of(players.honest_game(), best_score: 800))
  tab.click("Continue your game")
  expect text_of(tab, ".summary p").contains("You scored 706:")
  expect text_of(tab, ".summary p").ends_with("Your best is 800.")
  tab.click("Play again")
  save = driver.read_save(tab) else panic("nothing is saved")
  expect save.career is some(new) and new == Career(new.seed) and save.best_score == 800
}

test "after four days in the Grotto, the score counts only the ten fish that had a visit" {
  tab = driver.open_dusk(players.honest_game(route: [Venue.grotto; 4]))
  expect text_of(tab, ".summary p").contains("You scored 490: 290 for food")
  expect text_of(tab, ".figures div:last-child > *") == "Would return | 10 of 10"
}
