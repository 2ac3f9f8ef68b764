// How the evening's map and its two panels keep in step.
import test_tabs { css }
import ../art/easel { Easel }
import ../driver { text_of }
import ../play/players
import ../rules/venue { Venue }

with test_tabs, Easel = driver.NoPaint {}

test "going back to a fish's story by its tab brings the map back to the present" {
  tab = driver.open_second_evening()
  tab.click("Pia −7")
  tab.click(css(".memories li:first-child button"))
  expect text_of(tab, ".home[aria-pressed=true]") == "Pia +1"
  tab.click("One fish's story")
  expect text_of(tab, ".home[aria-pressed=true], #stance") == "Pia −7 | Shuns you"
}

table Control | selector: Str {
  pia         | ".home:nth-of-type(2)"
  other_tab   | "[role=tab][aria-selected=false]"
  back        | ".memories li:first-child button, [aria-label=Earlier]:enabled"
}

test "after any steps, the map is at the moment that's named beside it, or else at the present" {
  set_time_limit(2m)
  trust_of_pia = ["Pia 0", "Pia +1", "Pia −7", "Pia −7", "Pia −7"]
  trust_of_dot = ["Dot 0", "Dot 0", "Dot 0", "Dot −8", "Dot −5"]
  tab = driver.open_second_evening()
  for _ in 0..3 {
    control = css(each(Control.all).selector)
    if tab.is_visible(control) { tab.press_in(control, "enter") }
    named = if tab.is_visible("Moment") { tab.value("Moment").to_int() } else { 5 }
    moment = (named else panic("a slider holds a number")) - 1
    expect tab.texts(css(".home"))[1..3].join(", ")
      == "{trust_of_pia[moment]}, {trust_of_dot[moment]}"
  }
}

test "each visit, memory and moment names its place" {
  set_time_limit(2m)
  route = [Venue.grotto, :sandbar, :coral_head, :coral_head]
  tab = driver.open_dusk(players.play(2, :honest, 48, days: 3, route: route))
  expect text_of(tab, "#when").starts_with("Day 3 at the Sandbar · moment")
  tab.click(css(".home:first-of-type"))
  occasions = "Day 1 at the Coral Head, Day 2 in the Grotto, Day 3 at the Sandbar"
  expect tab.texts(css(".visits li")).map(it => Text(it.cut(':').0)).join(", ") == occasions
  felt = tab.texts(css(".memories span")).filter(it => it.ends_with("You picked me clean."))
  expect felt.map(it => Text(it.cut(':').0)).join(", ") == occasions
}
