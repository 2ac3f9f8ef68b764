// The things that a fish may remember, and who comes to know of each.
import json { Json }
import ./fish { Fish }
import ./sight { Cover, Point }
import ./venue { Venue }

pub type Impression = Int where -8 <= it <= 3

// What the cleaner did to a client, and how it changes the trust of a fish that felt it or saw it.
pub table Deed | felt: Impression | seen: Impression {
  cleaned      | 3                | 1
  bit          | -8               | -5
  rushed       | -2               | -1
  ignored      | -2               | -1
}

pub Deed is Json

pub data Onlooker is Json { fish: Fish, eye: Point }

// A deed, with where everyone and everything was at that instant.
pub data Incident is Json {
  day: Int,
  // What was saved without this happened at the Coral Head.
  venue: Venue = :coral_head,
  deed: Deed,
  client: Fish,
  place: Point,
  onlookers: List<Onlooker>,
  covers: List<Cover>,
}

pub fn Incident.was_seen_by(self, fish: Fish) -> Bool {
  claim result == (fish != @client and had_clear_view(self, fish))

  fish != @client
    and @onlookers.any(
      onlooker => onlooker.fish == fish and sight.is_clear(onlooker.eye, @place, @covers)
    )
}

pub fn Incident.is_known_to(self, fish: Fish) -> Bool {
  claim result == (fish == @client or had_clear_view(self, fish))

  fish == @client or @was_seen_by(fish)
}

pub fn Incident.impression_on(self, fish: Fish) -> Impression {
  claim (result != 0) == (fish == @client or had_clear_view(self, fish))
  claim if fish == @client {
    result == @deed.felt
  } else if had_clear_view(self, fish) {
    result == @deed.seen
  }

  // Nobody who had a clear view of a bite lets it go, and nobody resents a good cleaning.
  claim if @deed == :bit and had_clear_view(self, fish) { result < 0 }
  claim if @deed == :cleaned { result >= 0 }

  if fish == @client { @deed.felt } else if @was_seen_by(fish) { @deed.seen } else { 0 }
}

pub fn Incident.witnesses(self) -> List<Fish> {
  claim every fish: Fish {
    result.has(fish) == (fish != @client and had_clear_view(self, fish))
  }

  Fish.all.filter(fish => @was_seen_by(fish))
}

// Those who were there, but had something in the way.
pub fn Incident.unaware(self) -> List<Fish> {
  claim every fish: Fish {
    was_there = fish != @client and @onlookers.any(onlooker => onlooker.fish == fish)
    result.has(fish) == (was_there and not had_clear_view(self, fish))
  }

  Fish.all.filter(
    fish => @onlookers.any(onlooker => onlooker.fish == fish) and not @is_known_to(fish)
  )
}

// The fish was there, and no cover lay on the line from its eye to the deed.
pub spec fn had_clear_view(incident: Incident, fish: Fish) -> Bool {
  any onlooker in incident.onlookers {
    onlooker.fish == fish and every cover in incident.covers {
      not sight.passes_through(cover, onlooker.eye, incident.place)
    }
  }
}
