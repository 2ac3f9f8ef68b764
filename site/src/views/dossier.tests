import test_tabs { css }
import ../art/easel { Easel }
import ../driver { text_of }

with test_tabs, Easel = driver.NoPaint {}

test "a fish's story lists its own visits, and only what it felt or saw" {
  tab = driver.open_second_evening()
  tab.click("Gus +3")
  expect text_of(tab, "#who, #stance") == "Gus, a local grouper | Curious"
  expect text_of(tab, ".visits li")
    == "Day 1 at the Coral Head: 5 of 5 parasites picked. Left spotless. | Day 2 at the Coral Head: 0 of 6 parasites picked. Station closed."
  expect text_of(tab, ".memories span") == "Day 1 at the Coral Head: You picked me clean."

  tab.click("Pia −7")
  expect text_of(tab, ".visits li")
    == "Day 2 at the Coral Head: 2 of 5 parasites picked, 1 bite. Bolted."
  expect text_of(tab, ".memories button > *")
    == "Day 1 at the Coral Head: I saw how you picked Gus clean. | +1 | → +1 | Day 2 at the Coral Head: You bit me. | −8 | → −7"
  tab.click(css(".memories li:last-child button"))
  expect text_of(tab, "#deed") == "You bit Pia"
}
