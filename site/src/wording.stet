// How the page puts things into words.
import ./play/shift { Shift }
import ./rules/chronicle { Visit }
import ./rules/fish { Fish }
import ./rules/incident { Deed, Incident }
import ./rules/venue { Venue }

pub const unreadable_save = "Your saved game and best score couldn't be read."

pub fn signed(number: Int) -> Text {
  if number > 0 { "+{number}" } else if number < 0 { "−{-number}" } else { "0" }
}

// Such as "Gus, Pia and Dot".
pub fn names(group: [Fish]) -> Text {
  last = group.last() else return "nobody"
  others = group[..group.size - 1].map(fish => fish.title).join(", ")
  if others.is_empty() { "{last.title}" } else { "{others} and {last.title}" }
}

pub table whereabouts(venue: Venue) -> Str {
  :coral_head => "at the Coral Head"
  :grotto     => "in the Grotto"
  :sandbar    => "at the Sandbar"
}

// Such as "Day 2 in the Grotto".
pub fn occasion(day: Int, venue: Venue) -> Text { "Day {day} {whereabouts(venue)}" }

// This follows "You", as in "You bit Gus".
pub fn deed(done: Deed, client: Str) -> Text {
  match done {
    :cleaned => "picked {client} clean"
    :bit => "bit {client}"
    :rushed => "sent {client} off early"
    :ignored => "kept {client} waiting too long"
  }
}

pub fn memory(fish: Fish, incident: Incident) -> Text {
  when = occasion(incident.day, incident.venue)
  if incident.client == fish { return "{when}: You {deed(incident.deed, "me")}." }
  "{when}: I saw how you {deed(incident.deed, incident.client.title)}."
}

pub fn visit(paid: Visit) -> Text {
  bites = if paid.bites == 0 { "" } else { ", {paid.bites.with_noun("bite", "bites")}" }
  meal = "{paid.picked} of {paid.brought} parasites picked{bites}"
  "{occasion(paid.day, paid.venue)}: {meal}. {paid.ending.label}."
}

pub fn audience(today: Shift) -> Text? {
  if today.is_quiet() { return "Nobody's here, and the hours slip by." }
  if today.exposure() is some(bite) {
    witnesses = bite.witnesses()
    if witnesses.is_empty() { return "Only {bite.client.title} would know." }
    return "{names(witnesses)} can see you."
  }

  client = today.swimmers[try today.served()]
  "{client.fish.title} has {client.skin.parasites_left().with_noun("parasite", "parasites")} left."
}

pub fn advice(today: Shift) -> Text? {
  if today.wrasse.is_dazed() { return "Groupers and eels bite back." }
  if today.belly.percent() <= 12 and today.belly.reserve == 0 { return "You're starving!" }
  if not today.swimmers[try today.served()].fish.is_local() { return none }
  restless =
    try today.swimmers.find_where(swimmer => swimmer.patience_left() is some(left) and left < 0.6)
  "{today.swimmers[restless].fish.title} won't wait long. Nip a waiting fish to serve it first."
}

expect [3, 0, -8].map(signed).join(" ") == "+3 0 −8"
expect names([:gus]) == "Gus"
expect names([:gus, :pia, :dot]) == "Gus, Pia and Dot"
