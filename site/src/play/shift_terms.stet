// The terms that Shift's claims are written in, under the same headings. None of this runs. It
// keeps its own figures on purpose, so that one slip can't change both the code and what checks it.
part of shift

// ---- Food ----

// The worth of all that has been eaten, in visits that have ended and in those under way.
spec fn Shift.food_taken(self) -> Int {
  @chronicle.visits.sum(visit => 2 * visit.picked + 10 * visit.bites)
    + @swimmers.sum(it => if it.is_client() {
      2 * it.skin.eaten(:parasite) + 10 * it.skin.eaten(:slime)
    } else {
      0
    })
}

// The cleaner has kept all that it ate and had room for, and lost just the hunger of each tick.
spec fn food_adds_up(before: Shift, now: Shift) -> Bool {
  fed = before.belly.total_after(now.food_taken() - before.food_taken())
  now.belly.total() == max(fed - before.venue.hunger(before.tide()) * (now.ticks - before.ticks), 0)
}

// ---- Parasites ----

// Each fish that's near has either just come, or has what's left of the skin that it had.
spec fn keep_their_skins(before: Shift, after: Shift) -> Bool {
  every now in after.swimmers {
    before.expected.any(it => it.fish == now.fish) or any was in before.swimmers {
      was.fish == now.fish
        and (now.skin == was.skin or (was.errand == :served and now.skin.remains_of(was.skin)))
    }
  }
}

spec fn skins_are_untouched(before: Shift, after: Shift) -> Bool {
  every now in after.swimmers {
    before.expected.any(it => it.fish == now.fish)
      or any was in before.swimmers { was.fish == now.fish and now.skin == was.skin }
  }
}

// The fish isn't near, and isn't still to come today.
pub spec fn Shift.is_away(self, fish: Fish) -> Bool {
  @swimmers.all(it => it.fish != fish) and @expected.all(it => it.fish != fish)
}

// ---- Repeats ----

// Space is aimed at the wrasse's mouth.
spec fn Shift.aim_of(self, order: Order) -> Vector? {
  if order is :nip_at(place) { place } else if order is :nip { @wrasse.position } else { none }
}

spec fn Shift.is_repeat(self, order: Order) -> Bool {
  @aim_of(order) is some(aim)
    and @last_press is some(last)
    and 2 * last.age < ticks_per_second
    and (aim - last.place).length() <= 30.0
}

// There's a nip under way, and it isn't a repeat.
spec fn Shift.is_making_a_fresh_nip(self) -> Bool { @pending_nip?.is_repeat == false }

// Either the nip is over, or nothing but its aim has changed.
spec fn keeps_its_purpose(before: Nip?, after: Nip?) -> Bool {
  now = after else return true
  before is some(was) and identical(now.quarry, was.quarry) and now.is_repeat == was.is_repeat
}

// If the pending nip has a quarry at all, it's a parasite on a fish that has already come.
spec fn Shift.spares_slime(self) -> Bool {
  quarry = @pending_nip?.quarry else return true
  @expected.all(it => it.fish != quarry.fish) and every swimmer in @swimmers {
    if swimmer.fish == quarry.fish { swimmer.skin.morsels.get(quarry.morsel)?.food != :slime }
  }
}

spec fn Shift.bites_taken(self) -> Int {
  @chronicle.visits.sum(visit => Int(visit.bites))
    + @swimmers.sum(it => if it.is_client() { Int(it.skin.eaten(:slime)) } else { 0 })
}

// ---- The line ----

spec fn is_tail_of(rest: [Fish], whole: [Fish]) -> Bool {
  rest.size <= whole.size and rest == whole[whole.size - rest.size..]
}

// Some fish is due, and either has a berth to go to or needs none.
spec fn Shift.can_admit(self) -> Bool {
  has_room = any berth in 0..reef.berths.size {
    every swimmer in @swimmers { swimmer.errand != :waiting(berth) }
  }

  any arrival in @expected { arrival.tick <= @ticks and (arrival.is_passing or has_room) }
}

// ---- Patience ----

spec fn has_overstayed(swimmer: Swimmer) -> Bool {
  match swimmer.errand {
    :waiting(_) => swimmer.patience is some(limit) and swimmer.waited >= limit
    :served => not swimmer.fish.is_local() and swimmer.neglected >= 12 * ticks_per_second
    :leaving | :passing => false
  }
}

spec fn Shift.neglect_of(self, fish: Fish) -> Int {
  @swimmers.sum(it => if it.fish == fish { it.neglected } else { 0 })
}

// No visitor is still at the station after 12 seconds with no parasite picked.
pub spec fn Shift.neglects_nobody(self) -> Bool {
  every swimmer in @swimmers {
    if swimmer.errand == :served and not swimmer.fish.is_local() {
      swimmer.neglected < 12 * ticks_per_second
    }
  }
}

// ---- Trust ----

// How many more times the fish's visits show this deed than the incidents do.
spec fn Shift.unrecorded(self, deed: Deed, fish: Fish) -> Int {
  fresh_bites = @swimmers.sum(it => if deed == :bit and it.fish == fish and it.is_client() {
    Int(it.skin.eaten(:slime))
  } else {
    0
  })

  @chronicle.visits.sum(visit => if visit.fish == fish { visit.times_done(deed) } else { 0 })
    + fresh_bites
    - @chronicle.incidents.count(it => it.deed == deed and it.client == fish)
}

// This one deed has been recorded, and the incidents and the visits otherwise agree as they did.
spec fn accounted_for(before: Shift, now: Shift, done: Deed, client: Fish) -> Bool {
  every fish: Fish {
    every deed: Deed {
      now.unrecorded(deed, fish)
        == before.unrecorded(deed, fish) - Int(fish == client and deed == done)
    }
  }
}

// The incident has every eye that's in the picture, but for the client's, and every rock and shoal
// of the day's place.
spec fn Shift.is_true_account(
  self,
  incident: Incident,
  deed: Deed,
  client: Fish,
  place: Vector,
) -> Bool {
  watching = @swimmers.filter(it => it.fish != client and reef.is_in_view(it.eye()))
  incident.day == @day
    and incident.venue == @venue
    and incident.deed == deed
    and incident.client == client
    and incident.place == reef.point_of(place)
    and incident.onlookers
      == watching.map(it => Onlooker { fish: it.fish, eye: reef.point_of(it.eye()) })
    and incident.covers == reef.shoals(@tide(), @seconds()) + reef.rocks_at(@venue)
}

// The record has gained this one deed, with the reef as it stood before.
spec fn recorded_just(before: Shift, now: Shift, deed: Deed, client: Fish, place: Vector) -> Bool {
  now.chronicle.incidents.size == before.chronicle.incidents.size + 1
    and before.is_true_account(
      now.chronicle.incidents[before.chronicle.incidents.size],
      deed,
      client,
      place,
    )
}

// Each waiting visitor that looked on, and now shuns the cleaner, is leaving. Everyone else carries
// on, including a visitor that's at the station.
spec fn only_the_disgusted_left(before: [Swimmer], now: Shift, client: Fish) -> Bool {
  now.swimmers.size == before.size and every i, swimmer in before {
    is_in_line = swimmer.fish != client and swimmer.errand is :waiting(_)
    is_disgusted = not swimmer.fish.is_local() and now.opinion_of(swimmer.fish) == :shunning
    errand = if is_in_line and is_disgusted { Errand.leaving } else { swimmer.errand }
    identical(now.swimmers[i], Swimmer { ..swimmer, errand })
  }
}

// ---- Histories ----

// Counts a fish's visits that have ended, that are under way, and that are still to come today.
pub spec fn Shift.visits_by_dusk(self, fish: Fish) -> Int {
  @chronicle.visits.count(visit => visit.fish == fish)
    + @swimmers.count(swimmer => swimmer.fish == fish and swimmer.is_client())
    + @expected.count(arrival => arrival.is_visit_by(fish))
}

// What has to have happened for a client's visit to end this way.
spec fn Shift.is_true_ending(self, client: Swimmer, ending: Ending) -> Bool {
  is_served = client.errand == :served
  match ending {
    :spotless => is_served and client.is_clean()
    :bolted => is_served and client.skin.eaten(:slime) >= bites_to_bolt(client.fish)
    :sent_off => is_served and not client.fish.is_local() and @is_making_a_fresh_nip()
    :gave_up => has_overstayed(client)
    :put_off =>
      not is_served and not client.fish.is_local() and @opinion_of(client.fish) == :shunning
    :closed => @ticks >= ticks_per_day or @belly.is_empty()
  }
}

// No client is still here that should have left, spotless or bitten.
pub spec fn Shift.is_settled(self) -> Bool {
  every swimmer in @swimmers {
    if swimmer.is_client() { swimmer.is_unfinished() }
  }
}

// This holds in the middle of a nip, before the fish that was nipped has answered it.
spec fn Shift.is_settled_but_for(self, fish: Fish) -> Bool {
  every swimmer in @swimmers {
    if swimmer.is_client() and swimmer.fish != fish { swimmer.is_unfinished() }
  }
}

// ---- Cards ----

// Counts the parasites of all the visits that have ended, are under way or are still to come today.
pub spec fn Shift.parasites_by_dusk(self) -> Int {
  @chronicle.visits.sum(visit => Int(visit.brought))
    + @swimmers.sum(it => if it.is_client() { Int(it.skin.brought(:parasite)) } else { 0 })
    + @parasites_to_come()
}

spec fn Shift.parasites_to_come(self) -> Int {
  clients_among(@expected).sum(fish => Int(@venue.parasites(@opinion_of(fish), @tide())))
}

// The worth of every parasite that's here or still to come, and of every bite that a client would
// stand. Each client leaves before the last of those mouthfuls, which is worth at least 2.
pub spec fn Shift.food_left(self) -> Int {
  claim result >= 0

  here = @swimmers.sum(it => if it.is_client() {
    bites_left = max(bites_to_bolt(it.fish) - it.skin.eaten(:slime), 0)
    max(2 * it.skin.parasites_left() + 10 * bites_left - 2, 0)
  } else {
    0
  })

  here
    + 2 * @parasites_to_come()
    + clients_among(@expected).sum(fish => 10 * bites_to_bolt(fish) - 2)
}

spec fn Shift.most_crumbs(self) -> Int { @belly.total() + crumbs_per_percent * @food_left() }

// The cleaner has starved, or the rest of the day burns all that it has and all that it could get.
spec fn Shift.lacks_food(self) -> Bool {
  @belly.is_empty() or @most_crumbs() <= @venue.hunger(@tide()) * (ticks_per_day - @ticks)
}

// It has starved, or will by the time that it can nip anyone.
spec fn Shift.lacks_time(self) -> Bool {
  @belly.is_empty()
    or (@ticks < approach_ticks
      and @belly.total() <= @venue.hunger(@tide()) * (approach_ticks - @ticks))
}

pub spec fn Shift.is_doomed(self) -> Bool {
  claim if result and @ticks >= ticks_per_day { @belly.is_empty() }

  @lacks_food() or @lacks_time()
}
