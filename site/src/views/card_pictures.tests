// This is apart from cards.tests, since that file's tests don't paint.
import test_tabs { css }
import ../driver { open_dusk }
import ../play/career { Career }

with test_tabs

test "each card has a picture of its own place" {
  set_time_limit(2m)
  tab = open_dusk(Career { ..Career(7), days: 1 })

  // A card crops its picture, so these spots go by the card's box and not by the reef's units.
  [coral, cave, sand] = [1, 2, 3].map(number => {
    picture = css(".choice:nth-of-type({number}) canvas")
    box = tab.bounding_box(picture)
    (
      tab.color_at(picture, box.width * 0.1, 6.0),
      tab.color_at(picture, box.width * 0.745, box.height - 4.0),
    )
  }) else panic("there are three")

  expect [coral, cave, sand].map(it => it.0.g > 100) == [true, false, true]
  expect [coral, cave, sand].map(it => driver.is_sand(it.1)) == [false, false, true]
}
