// The three places where the station can be set up. They're called venues here, since a `place` in
// the code is a point in the picture.
import json { Json }
import ./fish { Fish }
import ./opinion { Opinion }
import ./tide { Tide }

const fewest_parasites = 2
pub const most_parasites = 7

// `effort` is how much of the tide's hunger a day here burns, out of 100.
pub table Venue | title: Str       | has_visitors: Bool | extra_parasites: Int | effort: Int {
  coral_head    | "The Coral Head" | true               | 0                    | 100
  grotto        | "The Grotto"     | false              | 0                    | 60
  sandbar       | "The Sandbar"    | true               | 2                    | 140
}

pub Venue is Json

pub fn Venue.admits(self, fish: Fish) -> Bool {
  claim result == (fish.is_local() or self != :grotto)

  @has_visitors or fish.is_local()
}

// How much of a full belly of 100 a day here burns.
pub fn Venue.hunger(self, tide: Tide) -> Int { Int(tide.hunger) * @effort / 100 }

// How many parasites a client of this opinion brings here.
pub fn Venue.parasites(self, opinion: Opinion, tide: Tide) -> Size {
  claim 2 <= result <= 7

  usual = max(opinion.parasites - tide.scarcity, fewest_parasites)
  min(usual + @extra_parasites, most_parasites)
}
