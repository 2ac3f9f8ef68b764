import test_tabs { BrowserTab, css, wait }
import ../art/easel { Easel }
import ../driver { text_of }
import ../play/players
import ../rules/samples

with test_tabs, Easel = driver.NoPaint {}

fn column_of(tab: BrowserTab, number: Int) -> Text {
  tab.texts(css("tbody tr > :nth-child({number})")).join(" ")
}

fn column_under(tab: BrowserTab, heading: Str) -> Text {
  index = tab.texts(css("thead th")).find_where(it => it.starts_with(heading))
  column_of(tab, (index else panic("there's no such column")) + 1)
}

test "tomorrow's line has the keenest first, and says who will stay away" {
  tab = driver.open_second_evening()
  expect column_of(tab, 1) == "Gus Humbug Rio Bertha Sunny Slink Opal Zip Morag Pia Dot"
  expect column_of(tab, 2) == "1 2 3 4 5 6 7 8 9 Stays away Stays away"
  expect column_of(tab, 4).ends_with("Curious New here New here Wary Wary Shuns you Shuns you")
  expect column_of(tab, 5) == "+3 0 0 0 0 0 0 −2 −4 −7 −5"
  expect column_of(tab, 6) == "2 0 0 0 0 0 0 1 0 1 1"
}

test "tomorrow's line follows the choice, and tells who can't come from who won't" {
  tab = driver.open_second_evening()
  tab.click(driver.card(:grotto))
  expect text_of(tab, ".roster h2") == "Tomorrow's line in the Grotto"
  expect column_of(tab, 1) == "Gus Humbug Bertha Slink Morag Zip Rio Sunny Opal Pia Dot"
  expect column_of(tab, 2) == "1 2 3 4 5 {"Can't come ".repeat(4)}Stays away Stays away"
  tab.click(driver.card(:sandbar))
  expect text_of(tab, ".roster h2") == "Tomorrow's line at the Sandbar"
  expect column_of(tab, 1) == "Gus Humbug Rio Bertha Sunny Slink Opal Zip Morag Pia Dot"
}

test "a new visitor that couldn't come to the Grotto is still new the next day, and isn't counted" {
  tab = driver.open_dusk(players.honest_game(days: 2, route: [Venue.grotto; 4]))
  expect text_of(tab, ".figures div:last-child dd") == "8 of 8" and tab.count(css(".home")) == 8
  expect tab.is_visible("Pia +3")
  tab.click(driver.card(:sandbar))
  expect column_of(tab, 1).ends_with("Sunny Slink Opal")
  expect column_of(tab, 4).ends_with("Curious New here New here New here")
}

test "after starving, the line is that of the day to try again" {
  set_time_limit(2m)
  tab = driver.open_dusk(players.first_dusk())
  tab.click(driver.card(:sandbar))
  line = text_of(tab, "tbody tr")
  tab.click("Start day 2")
  wait(50s)
  expect text_of(tab, ".roster h2") == "The line for another try at the Sandbar"
  expect text_of(tab, "tbody tr") == line and tab.count(css("tbody tr")) == 9
}

test "on an upright phone, all twelve fish of tomorrow's line fit on one screen" {
  set_time_limit(2m)
  tab = driver.open_dusk(players.honest_game(days: 3), has_touch: each(false, true))
  tab.resize(390, 800)
  expect tab.count(css("tbody tr")) == 12
  expect tab.bounding_box(css(".roster")).height <= 800.0
  expect not tab.overflows_horizontally(css("html"))
}

test "in any upright window, each fish's name, place, opinion and trust can be seen at once" {
  set_time_limit(2m)

  // Humbug's row is as wide as any can be, and a touch screen makes every row larger.
  var saved = Career { ..Career(7), days: 3 }
  for _ in 0..2 {
    saved.chronicle.add_incident(samples.incident(:bit, :humbug))
  }

  tab = driver.open_dusk(saved, has_touch: each(false, true))
  for (width, height) in [(320, 568), (360, 640), (390, 800), (600, 900), (660, 900), (820, 1100)] {
    tab.resize(width, height)
    (table, roster) = (tab.bounding_box(css("table")), tab.bounding_box(css(".roster")))
    expect table.height <= F64(height) and table.x + table.width <= roster.x + roster.width
    expect not tab.overflows_horizontally(css(".roster :has(> table)"))
    expect not tab.overflows_horizontally(css("html"))
    expect column_under(tab, "Fish")
      == "Gus Pia Dot Morag Zip Rio Bertha Sunny Slink Opal Mabel Humbug"
    expect column_under(tab, "Place") == "1 2 3 4 5 6 7 8 9 10 11 Stays away"
    expect column_under(tab, "Opinion") == "{"Curious ".repeat(10)}New here Shuns you"
    expect column_under(tab, "Trust") == "0 0 0 0 0 0 0 0 0 0 0 −16"
  }
}

test "after the last day, the line has every fish, even those that the Grotto kept away" {
  tab = driver.open_dusk(players.honest_game(route: [Venue.grotto; 4]))
  expect text_of(tab, ".roster h2") == "The line you'd have tomorrow"
  expect column_under(tab, "Place") == "1 2 3 4 5 6 7 8 9 10 11 12"
  expect column_under(tab, "Fish").ends_with("Sunny Opal")
  expect column_under(tab, "Opinion").ends_with("New here New here")
}

test "a line that's sorted by name stays so when another place is chosen" {
  by_name = "Bertha Dot Gus Humbug Morag Pia Rio Sunny Zip"
  tab = driver.open_dusk(players.first_dusk())
  tab.click("Fish")
  expect column_under(tab, "Fish") == by_name
  expect column_under(tab, "Place") == "8 4 1 7 5 3 2 9 6"
  tab.click(driver.card(:grotto))
  expect column_under(tab, "Fish") == by_name
  expect column_under(tab, "Place") == "5 2 1 4 3{" Can't come".repeat(4)}"
}
