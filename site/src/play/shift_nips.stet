// A nip's whole course. It's ordered, the wrasse swims to it, and it takes a morsel or calls a fish
// forward. `place` is handed down from `nip`, and required to be the wrasse's mouth at each stage,
// so that `record` can prove that a deed is judged there.
part of shift

pub fn Shift.order(edit self, order: Order) {
  // A repeat leaves a nip that's under way as it is, and otherwise doesn't go for slime.
  claim if (old self).is_repeat(order) {
    if old @pending_nip is not none {
      identical(@wrasse, old @wrasse) and identical(@pending_nip, old @pending_nip)
    } else {
      @spares_slime()
    }
  }

  // Any other press orders a nip, unless the wrasse is dazed, and that's known for a repeat or not.
  spec is_ignored = (old self).is_repeat(order) and old @pending_nip is not none
  claim if (old self).aim_of(order) is not none and not is_ignored {
    if @pending_nip is some(ordered) {
      ordered.is_repeat == (old self).is_repeat(order)
    } else {
      (old @wrasse).is_dazed()
    }
  }

  // The next press is measured from this one, even if this one did nothing.
  claim if (old self).aim_of(order) is some(aim) {
    identical(@last_press, some(Press { place: aim, age: 0 }))
  } else {
    identical(@last_press, old @last_press) and identical(@pending_nip, old @pending_nip)
  }

  place = match order {
    :nip_at(aim) => aim
    :nip => @wrasse.position
    :follow(_) | :head(_) => return @wrasse.obey(order)
  }

  is_repeat = @last_press is some(last) and last.is_repeated_at(place)
  @last_press = Press { place }
  if is_repeat and @pending_nip is not none { return }
  ordered = Nip { aim: place, quarry: @quarry_at(place, spares_slime: is_repeat), is_repeat }
  @pending_nip = if @wrasse.is_dazed() { none } else { ordered }
  @wrasse.obey(order)
}

// A repeat goes by the player's time, which neither hurries in a quiet spell nor stops for a pause.
pub fn Shift.age_last_press(edit self) {
  if edit @last_press is some(last) { last.age += 1 }
}

fn Shift.quarry_at(self, place: Vector, spares_slime: Bool = false) -> Quarry? {
  client = @swimmers[try @served()]
  morsel = try client.morsel_at(place)
  if spares_slime and client.skin.morsels[morsel].food == :slime { return none }
  Quarry { fish: client.fish, morsel, offset: place - client.place_of(client.skin.morsels[morsel]) }
}

// Where the quarry has got to, if its fish is still at the station.
fn Shift.quarry_place(self) -> Vector? {
  quarry = try @pending_nip?.quarry
  client = @swimmers[try @served()]
  if client.fish != quarry.fish { return none }
  client.place_of(client.skin.morsels[quarry.morsel]) + quarry.offset
}

// The wrasse swims on for a step, and makes its nip if it has got there. This is apart from `step`,
// whose proof is out of reach if it has to follow the swimming too.
fn Shift.move_wrasse(edit self) {
  claim @belly.total() == (old @belly).total_after(@food_taken() - (old self).food_taken())
  claim if @ticks < approach_ticks { @belly == old @belly }

  if @quarry_place() is some(place) and edit @pending_nip is some(pending) { pending.aim = place }
  if not @wrasse.swim(@pending_nip?.aim) { return }
  @nip(@wrasse.position)
  @pending_nip = none
}

fn Shift.nip(edit self, place: Vector) {
  proved require @pending_nip is not none and identical(place, @wrasse.position)
  claim @belly.total() == (old @belly).total_after(@food_taken() - (old self).food_taken())
  claim if @ticks < approach_ticks { @belly == old @belly }

  if @served() is some(index)
      and @pending_nip?.quarry is some(quarry)
      and @swimmers[index].fish == quarry.fish {
    @eat(index, quarry.morsel, place)
  } else if @called_at(place) is some(index) {
    @call(index)
  } else {
    @cues.push(Cue { event: :missed, place })
  }
}

// A repeat calls nobody over a visitor, or clicking on at a berth would send off the fish that the
// first click called.
fn Shift.called_at(self, place: Vector) -> Size? {
  if @pending_nip?.is_repeat == true and @swimmers.any(swimmer => swimmer.is_served_visitor()) {
    return none
  }

  @swimmers.find_where(swimmer => swimmer.is_called_at(place))
}

// The client's answer is called from here, and not after this returns. In between, a fish that's
// clean or has had enough is still a client, which Shift's claims don't let a method leave behind.
fn Shift.eat(edit self, index: Size, morsel: Size, place: Vector) {
  proved require index < @swimmers.size and @swimmers[index].errand == :served
  proved require identical(place, @wrasse.position)

  // The morsel that was nipped goes into the belly and the reserve, unless it has gone already.
  claim if (old @swimmers[index].skin.morsels).get(morsel) is some(nipped) {
    worth = if nipped.is_eaten { 0 } else { Int(nipped.food.worth) }
    @belly.percent() == min((old @belly).percent() + worth, 100)
      and @belly.total() == (old @belly).total_after(worth)
      and @swimmers[index].skin.morsels
        == (old @swimmers[index].skin.morsels).with_item_at(morsel, Morsel {
          ..nipped,
          is_eaten: true,
        })
  }

  // The count of neglect starts afresh just when a parasite is picked.
  claim @swimmers[index].neglected
    == if @swimmers[index].skin.eaten(:parasite) > (old @swimmers[index]).skin.eaten(:parasite) {
      0
    } else {
      old @swimmers[index].neglected
    }

  food = @swimmers[index].skin.feed(morsel, edit @belly) else return

  // These are sums over all the fish, so the prover needs telling how one mouthful moves each.
  prove @food_taken() == (old self).food_taken() + food.worth
  prove @parasites_by_dusk() == (old self).parasites_by_dusk()
  prove if (old self).is_settled() { @food_left() == (old self).food_left() - food.worth }
  @cues.push(Cue { event: :ate(food), place })
  match food {
    :parasite => @answer_pick(index, place)
    :slime => @answer_bite(index, place)
  }

  // Without this step, the proof that each fish keeps its skin needs a far longer search.
  prove keep_their_skins(old self, self)
}

// A pick starts a visitor's 12 seconds afresh, and the last one ends the visit.
fn Shift.answer_pick(edit self, index: Size, place: Vector) {
  proved require index < @swimmers.size and @swimmers[index].errand == :served
  proved require identical(place, @wrasse.position)

  spec picked = old @swimmers[index]
  claim @swimmers[index].neglected == 0 and @swimmers[index].skin == picked.skin
  spec was_unfinished = picked.skin.eaten(:slime) < bites_to_bolt(picked.fish)
  claim if was_unfinished and (old self).is_settled_but_for(picked.fish) {
    @is_settled() and adds_sound_visits(old @chronicle, @chronicle, @day, @venue)
  }

  @swimmers[index].neglected = 0
  if @swimmers[index].skin.parasites_left() > 0 { return }
  @cues.push(Cue { event: :finished, place: @swimmers[index].pose.center })
  @record(:cleaned, @swimmers[index].fish, place)
  @end_visit(index, :spotless)
}

// A bite is recorded, a grouper or an eel snaps back, and a client that has had enough bolts.
fn Shift.answer_bite(edit self, index: Size, place: Vector) {
  proved require index < @swimmers.size and @swimmers[index].errand == :served
  proved require identical(place, @wrasse.position)

  spec bitten = old @swimmers[index]
  claim accounted_for(old self, self, :bit, bitten.fish)
  spec was_unfinished =
    not bitten.is_clean() and bitten.skin.eaten(:slime) <= bites_to_bolt(bitten.fish)
  claim if was_unfinished and (old self).is_settled_but_for(bitten.fish) {
    @is_settled() and adds_sound_visits(old @chronicle, @chronicle, @day, @venue)
  }

  fish = @swimmers[index].fish
  @record(:bit, fish, place)
  @swimmers[index].velocity.y += 900.0
  if fish.species.is_predator {
    @wrasse.daze()
    @cues.push(Cue { event: :snapped, place })
  }

  if @swimmers[index].has_had_enough() { @end_visit(index, :bolted) }
}

// Brings a waiting fish to the station at once. A local who is there goes back to wait with what's
// left of its parasites, but a visitor takes offense and leaves.
fn Shift.call(edit self, index: Size) {
  proved require index < @swimmers.size and @swimmers[index].errand is :waiting(_)
  proved require @is_making_a_fresh_nip()
    or @swimmers.all(it => it.errand != :served or it.fish.is_local())

  if @served() is some(current) {
    if @swimmers[current].fish.is_local() {
      @swimmers[current].errand = @swimmers[index].errand
    } else {
      @record(:rushed, @swimmers[current].fish, @swimmers[current].pose.center)
      @end_visit(current, :sent_off)
    }
  }

  // Seeing a visitor sent off may have been the last straw for the fish that was called.
  if not @swimmers[index].is_client() { return }
  @swimmers[index].errand = :served
  @cues.push(Cue { event: :called, place: @swimmers[index].pose.center })
}
