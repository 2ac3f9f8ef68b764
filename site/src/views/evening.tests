import test_tabs { BrowserTab, css, wait }
import ../art/easel { Easel }
import ../driver { text_of }
import ../play/career { Career }
import ../play/players
import ../rules/samples
import ../rules/venue { Venue }

with test_tabs, Easel = driver.NoPaint {}

test "the figures at dusk are for that day alone" {
  tab = driver.open_second_evening()
  expect text_of(tab, "h1") == "Dusk on day 2"
  expect text_of(tab, ".figures dd") == "70% | 7 | 1 of 3 | 2 | 1 | 2 of 4"
  expect text_of(tab, ".summary p").starts_with("Tomorrow: a cold current.")
}

const first_two_figures = ".figures div:nth-child(-n + 2) > *"

test "a belly that runs out at the day's last instant is saved by a reserve, and only by one" {
  set_time_limit(2m)
  (reserve, shown) = each(
    (10, "Dusk on day 2 | Belly | 10% | Parasites today | 0"),
    (0, "You starved on day 2 | Belly | 0% | Parasites in all | 35"),
  )
  tab = driver.start_day(
    players.first_dusk(belly: samples.fed(57, reserve: reserve)),
    venue: :grotto,
  )
  wait(76s)
  expect text_of(tab, "h1, {first_two_figures}") == shown
}

test "dusk shows the reserve beside the belly, and it's saved with the day" {
  set_time_limit(2m)
  tab = driver.start_day(players.first_dusk(belly: samples.fed(80, reserve: 12)), venue: :grotto)
  wait(76s)
  expect text_of(tab, first_two_figures) == "Belly | 23% | Reserve | 12%"
  tab.reload()
  tab.click("Continue your game")
  expect text_of(tab, first_two_figures) == "Belly | 23% | Reserve | 12%"
  tab.click("Start day 3")
  expect text_of(tab, "#belly, #reserve, #day") == "23% | 12% | Day 3 of 5"
}

test "a game that was saved before there was a reserve opens with none" {
  saved = `{"career":{"seed":7,"days":3,"belly":{"crumbs":342000},`
    + `"chronicle":{"incidents":[],"visits":[]},`
    + `"venues":["coral_head","grotto","sandbar","coral_head","coral_head"]},"best_score":700}`
  tab = driver.open_with(saved)
  tab.click("Continue your game")
  expect text_of(tab, "h1, {first_two_figures}")
    == "Dusk on day 3 | Belly | 76% | Parasites today | 0"
}

test "a new game has to be confirmed" {
  tab = driver.open_second_evening()
  tab.click("New game")
  tab.press("escape")
  expect tab.is_visible("Dusk on day 2")
  tab.click("New game")
  tab.click("Start over")
  expect text_of(tab, "#day") == "Day 1 of 5"
}

test "the last evening gives a verdict and a score" {
  tab = driver.open_dusk(players.honest_game())
  expect text_of(tab, "h1") == "The Saint of the Reef"

  // There were 35, 45, 63, 35 and 55 parasites, on 7, 9, 11, 12 and 12 clients.
  expect text_of(tab, ".figures dd") == "21% | 6% | 233 | 51 of 51 | 0 | 0 | 12 of 12"
  expect text_of(tab, ".summary p").contains("You scored 706: 466 for food")
  tab.click("Play again")
  expect text_of(tab, "#belly, #day") == "70% | Day 1 of 5"
}

test "going back to a moment shows who knew of it, and the trust as it then stood" {
  tab = driver.open_second_evening()
  expect text_of(tab, "#when, #deed")
    == "Day 2 at the Coral Head · moment 5 of 5 | You picked Dot clean"
  expect tab.is_disabled("Later")
  tab.type("Moment", "3")
  expect text_of(tab, "#deed, .account li")
    == "You bit Pia | Pia felt it: −8. | Morag saw it: −5. | Gus and Dot had no clear view."
  expect text_of(tab, ".home").starts_with("Gus +3 | Pia −7 | Dot 0 | Morag −5 | Zip −2")
  tab.click("Later")
  expect text_of(tab, ".account li")
    == "Dot felt it: −8. | Nobody else saw it. | Gus had no clear view."
}

test "a replay runs from the first moment to the last, unless the player steps in" {
  tab = driver.open_second_evening()
  tab.click("Replay")
  expect text_of(tab, "#deed") == "You kept Zip waiting too long"
  tab.click("Later")
  wait(10s)
  expect text_of(tab, "#when") == "Day 1 at the Coral Head · moment 2 of 5"
  tab.click("Replay")
  wait(10s)
  expect text_of(tab, "#when") == "Day 2 at the Coral Head · moment 5 of 5"
    and tab.is_visible("Replay")
}

test "the evening follows a new game that another tab starts" {
  tab = driver.open_second_evening()
  driver.save(tab, Career(8))
  expect text_of(tab, "h1") == "A new game"
  expect tab.is_visible("Nothing has happened yet that a fish would remember.")
  tab.click("Start day 1")
  expect text_of(tab, "#day") == "Day 1 of 5"
}

test "a fish's story lists its own visits, and only what it felt or saw" {
  tab = driver.open_second_evening()
  tab.click("Gus +3")
  expect text_of(tab, "#who, #stance") == "Gus, a local grouper | Curious"
  expect text_of(tab, ".visits li")
    == "Day 1 at the Coral Head: 5 of 5 parasites picked. Left spotless. | Day 2 at the Coral Head: 0 of 6 parasites picked. Station closed."
  expect text_of(tab, ".memories span") == "Day 1 at the Coral Head: You picked me clean."

  tab.click("Pia −7")
  expect text_of(tab, ".visits li")
    == "Day 2 at the Coral Head: 2 of 5 parasites picked, 1 bite. Bolted."
  expect text_of(tab, ".memories button > *")
    == "Day 1 at the Coral Head: I saw how you picked Gus clean. | +1 | → +1 | Day 2 at the Coral Head: You bit me. | −8 | → −7"
  tab.click(css(".memories li:last-child button"))
  expect text_of(tab, "#deed") == "You bit Pia"
}

test "going back to a fish's story by its tab brings the map back to the present" {
  tab = driver.open_second_evening()
  tab.click("Pia −7")
  tab.click(css(".memories li:first-child button"))
  expect text_of(tab, ".home[aria-pressed=true]") == "Pia +1"
  tab.click("One fish's story")
  expect text_of(tab, ".home[aria-pressed=true], #stance") == "Pia −7 | Shuns you"
}

table Control | selector: Str {
  pia         | ".home:nth-of-type(2)"
  other_tab   | "[role=tab][aria-selected=false]"
  back        | ".memories li:first-child button, [aria-label=Earlier]:enabled"
}

test "after any steps, the map is at the moment that's named beside it, or else at the present" {
  set_time_limit(2m)
  trust_of_pia = ["Pia 0", "Pia +1", "Pia −7", "Pia −7", "Pia −7"]
  trust_of_dot = ["Dot 0", "Dot 0", "Dot 0", "Dot −8", "Dot −5"]
  tab = driver.open_second_evening()
  for _ in 0..3 {
    control = css(each(Control.all).selector)
    if tab.is_visible(control) { tab.press_in(control, "enter") }
    named = if tab.is_visible("Moment") { tab.value("Moment").to_int() } else { 5 }
    moment = (named else panic("a slider holds a number")) - 1
    expect tab.texts(css(".home"))[1..3].join(", ")
      == "{trust_of_pia[moment]}, {trust_of_dot[moment]}"
  }
}

test "a saved game keeps its history as it is, even with two visits by a fish in one day" {
  saved = `{"career":{"seed":7,"days":2,"belly":{"crumbs":315000},"chronicle":{"incidents":[],`
    + `"visits":[{"fish":"pia","day":2,"brought":4,"picked":0,"bites":0,"ending":"put_off"},`
    + `{"fish":"pia","day":2,"brought":4,"picked":4,"bites":0,"ending":"spotless"}]}}}`
  tab = driver.open_with(saved)
  tab.click("Continue your game")
  tab.click("Pia 0")
  expect text_of(tab, ".visits li")
    == "Day 2 at the Coral Head: 0 of 4 parasites picked. Left in disgust. | Day 2 at the Coral Head: 4 of 4 parasites picked. Left spotless."
  tab.click("Start day 3")
  expect text_of(tab, "#day") == "Day 3 of 5"
}

test "each visit, memory and moment names its place" {
  set_time_limit(2m)
  route = [Venue.grotto, :sandbar, :coral_head, :coral_head]
  tab = driver.open_dusk(players.play(2, :honest, 48, days: 3, route: route))
  expect text_of(tab, "#when").starts_with("Day 3 at the Sandbar · moment")
  tab.click(css(".home:first-of-type"))
  occasions = "Day 1 at the Coral Head, Day 2 in the Grotto, Day 3 at the Sandbar"
  expect tab.texts(css(".visits li")).map(it => Text(it.cut(':').0)).join(", ") == occasions
  felt = tab.texts(css(".memories span")).filter(it => it.ends_with("You picked me clean."))
  expect felt.map(it => Text(it.cut(':').0)).join(", ") == occasions
}

test "a game that was saved before there were places has its days at the Coral Head" {
  saved = `{"career":{"seed":7,"days":2,"belly":{"crumbs":315000},"chronicle":{"incidents":[`
    + `{"day":2,"deed":"cleaned","client":"pia","place":{"x":576,"y":374},"onlookers":[],`
    + `"covers":[{"center":{"x":352,"y":522},"radius":36}]}],"visits":[`
    + `{"fish":"pia","day":2,"brought":5,"picked":5,"bites":0,"ending":"spotless"}]}},`
    + `"best_score":700}`
  tab = driver.open_with(saved)
  tab.click("Continue your game")
  expect text_of(tab, "#when") == "Day 2 at the Coral Head · moment 1 of 1"
  expect tab.is_visible("Sunny 0")
  tab.click("Pia +3")
  expect text_of(tab, ".visits li")
    == "Day 2 at the Coral Head: 5 of 5 parasites picked. Left spotless."
}

test "tomorrow's line has the keenest first, and says who will stay away" {
  tab = driver.open_second_evening()
  expect column_of(tab, 1) == "Gus Humbug Rio Bertha Sunny Slink Opal Zip Morag Pia Dot"
  expect column_of(tab, 2) == "1 2 3 4 5 6 7 8 9 Stays away Stays away"
  expect column_of(tab, 4).ends_with("Curious New here New here Wary Wary Shuns you Shuns you")
  expect column_of(tab, 5) == "+3 0 0 0 0 0 0 −2 −4 −7 −5"
  expect column_of(tab, 6) == "2 0 0 0 0 0 0 1 0 1 1"
}

test "tomorrow's line follows the choice, and tells who can't come from who won't" {
  tab = driver.open_second_evening()
  tab.click(driver.card(:grotto))
  expect text_of(tab, ".roster h2") == "Tomorrow's line in the Grotto"
  expect column_of(tab, 1) == "Gus Humbug Bertha Slink Morag Zip Rio Sunny Opal Pia Dot"
  expect column_of(tab, 2) == "1 2 3 4 5 {"Can't come ".repeat(4)}Stays away Stays away"
  tab.click(driver.card(:sandbar))
  expect text_of(tab, ".roster h2") == "Tomorrow's line at the Sandbar"
  expect column_of(tab, 1) == "Gus Humbug Rio Bertha Sunny Slink Opal Zip Morag Pia Dot"
}

test "a new visitor that couldn't come to the Grotto is still new the next day, and isn't counted" {
  tab = driver.open_dusk(players.honest_game(days: 2, route: [Venue.grotto; 4]))
  expect text_of(tab, ".figures div:last-child dd") == "8 of 8" and tab.count(css(".home")) == 8
  expect tab.is_visible("Pia +3")
  tab.click(driver.card(:sandbar))
  expect column_of(tab, 1).ends_with("Sunny Slink Opal")
  expect column_of(tab, 4).ends_with("Curious New here New here New here")
}

test "after starving, the line is that of the day to try again" {
  set_time_limit(2m)
  tab = driver.open_dusk(players.first_dusk())
  tab.click(driver.card(:sandbar))
  line = text_of(tab, "tbody tr")
  tab.click("Start day 2")
  wait(50s)
  expect text_of(tab, ".roster h2") == "The line for another try at the Sandbar"
  expect text_of(tab, "tbody tr") == line and tab.count(css("tbody tr")) == 9
}

fn column_of(tab: BrowserTab, number: Int) -> Text {
  tab.texts(css("tbody tr > :nth-child({number})")).join(" ")
}

test "a cleaner that starves for want of clients is told so" {
  greedy = players.play(2, :greedy, 60, days: 1)
  tab = driver.start_day(Career { ..greedy, belly: samples.fed(greedy.belly.percent()) })
  wait(70s)
  expect text_of(tab, "h1") == "You starved on day 2"
  expect text_of(tab, ".summary p").starts_with("Too few fish still trust you.")
}

test "on an upright phone, all twelve fish of tomorrow's line fit on one screen" {
  set_time_limit(2m)
  tab = driver.open_dusk(players.honest_game(days: 3), has_touch: each(false, true))
  tab.resize(390, 800)
  expect tab.count(css("tbody tr")) == 12
  expect tab.bounding_box(css(".roster")).height <= 800.0
  expect not tab.overflows_horizontally(css("html"))
}

fn column_under(tab: BrowserTab, heading: Str) -> Text {
  index = tab.texts(css("thead th")).find_where(it => it.starts_with(heading))
  column_of(tab, (index else panic("there's no such column")) + 1)
}

test "in any upright window, each fish's name, place, opinion and trust can be seen at once" {
  set_time_limit(2m)

  // Humbug's row is as wide as any can be, and a touch screen makes every row larger.
  var saved = Career { ..Career(7), days: 3 }
  for _ in 0..2 {
    saved.chronicle.add_incident(samples.incident(:bit, :humbug))
  }

  tab = driver.open_dusk(saved, has_touch: each(false, true))
  for (width, height) in [(320, 568), (360, 640), (390, 800), (600, 900), (660, 900), (820, 1100)] {
    tab.resize(width, height)
    (table, roster) = (tab.bounding_box(css("table")), tab.bounding_box(css(".roster")))
    expect table.height <= F64(height) and table.x + table.width <= roster.x + roster.width
    expect not tab.overflows_horizontally(css(".roster :has(> table)"))
    expect not tab.overflows_horizontally(css("html"))
    expect column_under(tab, "Fish")
      == "Gus Pia Dot Morag Zip Rio Bertha Sunny Slink Opal Mabel Humbug"
    expect column_under(tab, "Place") == "1 2 3 4 5 6 7 8 9 10 11 Stays away"
    expect column_under(tab, "Opinion") == "{"Curious ".repeat(10)}New here Shuns you"
    expect column_under(tab, "Trust") == "0 0 0 0 0 0 0 0 0 0 0 −16"
  }
}
