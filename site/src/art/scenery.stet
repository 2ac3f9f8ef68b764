// The water and the seabed of each place. None of this blocks anyone's view.
import browser
import ../play/reef { at, height, width }
import ../rules/venue { Venue }
import ./brush { Pen, disc, scatter }
import ./coral_head
import ./cover { Stone }
import ./grotto
import ./sandbar

pub fn draw_backdrop(pen: Pen, venue: Venue) {
  match venue {
    :coral_head => coral_head.draw_backdrop(pen)
    :grotto => grotto.draw_backdrop(pen)
    :sandbar => sandbar.draw_backdrop(pen)
  }
}

// The Sandbar has no rocks, and so no stone of its own.
pub table stone_at(venue: Venue) -> Stone {
  :coral_head or :sandbar => coral_head.stone
  :grotto                 => grotto.stone
}

// These grow in front of the rocks.
pub fn draw_corals(pen: Pen, venue: Venue) {
  match venue {
    :coral_head => coral_head.draw_corals(pen)
    :grotto => grotto.draw_corals(pen)
    :sandbar => {}
  }
}

// The things that move with the current.
pub fn draw_swaying(pen: Pen, venue: Venue, seconds: F64) {
  match venue {
    :coral_head => coral_head.draw_swaying(pen, seconds)
    :grotto => grotto.draw_swaying(pen, seconds)
    :sandbar => sandbar.draw_swaying(pen, seconds)
  }
}

pub fn draw_plankton(pen: Pen, seconds: F64) {
  for i in 0..45 {
    x = (scatter(i, 4) * width + seconds * (4.0 + 8.0 * scatter(i, 5))).floor_mod(width)
    y = scatter(i, 6) * height + 12.0 * (seconds * 0.5 + F64(i)).sin()
    disc(pen, at(x, y), 0.8 + 1.4 * scatter(i, 7), "#e0fbff48")
  }
}
