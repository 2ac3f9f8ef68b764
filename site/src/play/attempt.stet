// One try at a game's next day. It keeps the day together with the game that it began from, so that
// what's proved of each step holds from morning to dusk.
import ../rules/chronicle { adds_sound_visits, bites_to_bolt, continues }
import ../rules/fish { Fish }
import ../rules/opinion { trust_of, will_return }
import ../rules/venue { Venue }
import ./card { Card }
import ./career { Career }
import ./shift { Shift }
import ./wrasse { Order }

pub type Attempt { pub readonly morning: Career, pub readonly today: Shift }
  claim every method { @morning == old @morning }
  claim @today.day == @morning.days + 1
  claim @today.day > 1 or @today.venue == :coral_head
  claim continues(@morning.chronicle, @today.chronicle)
  claim @today.is_settled()
    and adds_sound_visits(@morning.chronicle, @today.chronicle, @today.day, @today.venue)
  claim @today.neglects_nobody()
  // A visitor that shunned the station in the morning is gone for good.
  claim every fish: Fish {
    if not fish.is_local() and not will_return(fish, @morning.chronicle.incidents) {
      @today.is_away(fish) and not will_return(fish, @today.chronicle.incidents)
    }
  }
  // A visitor misses a day in the Grotto, and has the same trust and the same visits after it.
  claim every fish: Fish {
    if not fish.is_local() and @today.venue == :grotto {
      @today.is_away(fish)
        and trust_of(fish, @today.chronicle.incidents)
          == trust_of(fish, @morning.chronicle.incidents)
        and @today.chronicle.visits.count(it => it.fish == fish)
          == @morning.chronicle.visits.count(it => it.fish == fish)
    }
  }
  // The day has just the clients, the parasites and the hunger that its card gave.
  claim every fish: Fish {
    @today.visits_by_dusk(fish) - @morning.chronicle.visits.count(visit => visit.fish == fish)
      == Int(card_of(@morning, @today).clients.has(fish))
  }
  claim 2
      * (@today.parasites_by_dusk() - @morning.chronicle.visits.sum(visit => Int(visit.brought)))
    == card_of(@morning, @today).food
  claim @today.venue.hunger(@today.tide()) == card_of(@morning, @today).burn
  // No play survives a place that's marked "You'd starve here".
  claim if card_of(@morning, @today).would_starve { @today.is_doomed() }
  claim if card_of(@morning, @today).would_starve and @today.is_over() { @today.belly.is_empty() }

spec fn card_of(morning: Career, today: Shift) -> Card { Card.of(morning, today.day, today.venue) }

// This is none once the game is over. Day 1 is at the Coral Head, whatever was chosen.
pub fn Attempt.begin(morning: Career, chosen: Venue) -> Attempt? {
  claim (result is none) == (morning.days == 5 or morning.belly.is_empty())
  claim if result is some(attempt) {
    attempt.morning == morning and attempt.today.belly == morning.belly
  }

  // The choice is followed, and changes nothing that's recorded.
  claim if result is some(attempt) {
    (morning.days == 0 or attempt.today.venue == chosen)
      and attempt.today.chronicle == morning.chronicle
  }

  day = try morning.next_day()
  today = morning.open(day, if day == 1 { :coral_head } else { chosen })
  spec card = card_of(morning, today)
  prove today.parasites_by_dusk() - morning.chronicle.visits.sum(visit => Int(visit.brought))
    == card.clients.sum(fish => Int(today.venue.parasites(today.opinion_of(fish), today.tide())))
  prove card.food
    == 2
      * card.clients.sum(fish => Int(today.venue.parasites(today.opinion_of(fish), today.tide())))
  prove card.clients.sum(fish => 10 * bites_to_bolt(fish) - 2)
    == card.clients.sum(fish => if fish.is_local() { 20 } else { 10 }) - 2 * card.clients.size
  prove today.food_left() == card.food + card.clients.sum(fish => 10 * bites_to_bolt(fish) - 2)
  Attempt { morning, today }
}

pub fn Attempt.order(edit self, order: Order) { @today.order(order) }

pub fn Attempt.step(edit self) { @today.step() }

pub fn Attempt.age_last_press(edit self) { @today.age_last_press() }

pub fn Attempt.evening(self) -> Career { @morning.after(@today) }
