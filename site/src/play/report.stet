// What the evening has to say about a day, or about a whole game.
import ../rules/incident { Incident }
import ./career { Career }

pub data Tally { clients: Int, spotless: Int, parasites: Int, bites: Int, bites_seen: Int }

// Adds up the days from `first` on.
pub fn tally(game: Career, first: Int) -> Tally {
  visits = game.chronicle.visits.filter(visit => visit.day >= first)
  bites: List<Incident> = game.chronicle.incidents.filter(it => it.day >= first and it.deed == :bit)
  Tally {
    clients: visits.size,
    spotless: visits.count(visit => visit.ending == :spotless),
    parasites: visits.sum(visit => visit.picked),
    bites: bites.size,
    bites_seen: bites.count(bite => not bite.witnesses().is_empty()),
  }
}

pub table Verdict | title: Str                 | detail: Str {
  saint           | "The Saint of the Reef"    | "You went five days without a taste of slime."
  discreet        | "The Perfect Professional" | "You took your bites where nobody else could see."
  rogue           | "The Lovable Rogue"        | "They saw what you did, and most would still come back."
  notorious       | "The Notorious Nibbler"    | "You lived, but much of the reef has had enough of you."
}

pub fn verdict(game: Career) -> Verdict {
  whole = tally(game, 1)
  if whole.bites == 0 { return :saint }
  if game.regulars().size * 3 <= game.clientele().size * 2 { return :notorious }
  if whole.bites_seen == 0 { :discreet } else { :rogue }
}
