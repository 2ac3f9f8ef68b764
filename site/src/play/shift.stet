// One day at the station, which moves on a tick at a time. It knows nothing about the page.
import random { Rng }
import ../rules/belly { Belly, Food, crumbs_per_percent }
import ../rules/chronicle { Chronicle, Ending, adds_sound_visits, bites_to_bolt, continues }
import ../rules/fish { Fish }
import ../rules/incident { Deed, Incident, Onlooker }
import ../rules/line
import ../rules/opinion { Opinion }
import ../rules/sight { Cover }
import ../rules/skin { Morsel }
import ../rules/tide { Day, Tide, ticks_per_day, ticks_per_second }
import ../rules/venue { Venue }
import ./nip { Nip, Press, Quarry }
import ./reef { Vector }
import ./schedule { Arrival, clients_among, is_in_time_order }
import ./swimmer { Errand, Swimmer, approach_ticks }
import ./wrasse { Order, Wrasse }

part shift_nips
part shift_terms

// While no fish is near, this many ticks pass at each step.
const quiet_pace = 6

// Something that has just happened, for the page to show and sound.
pub type Event =
  | ate(Food)
  | missed
  | called
  | snapped
  | judged(impression: Int)
  | finished
  | refilled

pub data Cue { event: Event, place: Vector, age: Int = 0 }
pub const cue_lifetime = 90

// The claims are grouped under the headings of README.md's "What is proved", and each backs a rule
// there, unless it's marked "Support". Those only serve other proofs.
//
// A method that's excepted from a claim either does what the claim rules out for the rest, or runs
// in the middle of a change. Only `order`, `step` and `age_last_press` can be called from outside.
pub type Shift {
  pub readonly day: Day,
  pub readonly venue: Venue,
  pub readonly chronicle: Chronicle,
  pub readonly belly: Belly,
  pub readonly wrasse: Wrasse = Wrasse(),
  pub readonly ticks: Int = 0,
  pub readonly cues: List<Cue> = [],
  // These are in the order that they arrived, which is the order that they're served in.
  pub readonly swimmers: List<Swimmer> = [],
  // The nip that the wrasse is on its way to make.
  pub readonly pending_nip: Nip? = none,
  expected: List<Arrival>,
  last_press: Press? = none,
  rng: Rng,
}
  // ---- Food ----
  // The belly and the reserve gain no more than the worth of what's taken from the clients' skins.
  claim every method {
    @belly.total() - (old @belly).total()
      <= crumbs_per_percent * (@food_taken() - (old self).food_taken())
  }
  // Only a nip and hunger change them, and the claims of `step` and `tick` say by how much.
  claim every method except [step, move_wrasse, nip, eat, tick] { @belly == old @belly }
  // Support: only a nip takes anything from a skin, and only a tick moves the clock.
  claim every method except [step, move_wrasse, nip, eat] {
    skins_are_untouched(old self, self) and @food_taken() == (old self).food_taken()
  }
  claim every method except [step, tick] { @ticks == old @ticks }

  // ---- Parasites ----
  // A fish keeps the skin that it came with, and nothing is eaten from it away from the station.
  claim every method { keep_their_skins(old self, self) }
  // A fish that has gone doesn't come back that day, so it can't bring a second skin.
  claim every method {
    every fish: Fish {
      if (old self).is_away(fish) { @is_away(fish) }
    }
  }

  // ---- Repeats ----
  // What a nip goes for changes only at a later press.
  claim every method except [order] { keeps_its_purpose(old @pending_nip, @pending_nip) }
  // Nobody is bitten unless the nip went for slime as it was ordered.
  claim every method except [order, eat] {
    if (old self).spares_slime() {
      @spares_slime() and @bites_taken() == (old self).bites_taken()
    }
  }
  // Support: a nip stays as it is while it lands, so all that comes of it knows if it's a repeat.
  claim every method except [order, step, move_wrasse] { identical(@pending_nip, old @pending_nip) }

  // ---- The line ----
  // Clients come only from the front of the line, so none arrives before one that's ahead of it.
  claim every method {
    is_tail_of(clients_among(@expected), clients_among(old @expected))
  }
  // Support: those who are expected stay in order, and nobody joins them.
  claim is_in_time_order(@expected)
  claim every method {
    every arrival in @expected { (old @expected).has(arrival) }
  }
  // Support: no fish is in two places at once, said once by counts and once by positions.
  claim every fish: Fish {
    @swimmers.count(it => it.fish == fish) + @expected.count(it => it.fish == fish) <= 1
  }
  claim every i, one in @swimmers {
    every j, other in @swimmers { i == j or one.fish != other.fish }
  }

  // ---- Patience ----
  // A visitor's 12 seconds start as it gets the station, and it leaves as they run out.
  claim every swimmer in @swimmers {
    if swimmer.errand is :waiting(_) and not swimmer.fish.is_local() { swimmer.neglected == 0 }
  }
  claim every method except [move_swimmers] {
    if (old self).neglects_nobody() { @neglects_nobody() }
  }
  // Locals wait all day.
  claim every swimmer in @swimmers {
    if swimmer.fish.is_local() { swimmer.patience is none }
  }
  // Support: only a tick or a pick moves the 12 seconds.
  claim every method except [step, tick, move_swimmers, move_wrasse, nip, eat, answer_pick] {
    every fish: Fish { @neglect_of(fish) == (old self).neglect_of(fish) }
  }

  // ---- Trust ----
  // Each deed is recorded once, against the fish that it was done to, and none is made up. Each of
  // the exceptions does half of that job.
  claim every method except [record, end_visit, answer_bite] {
    every fish: Fish {
      every deed: Deed { @unrecorded(deed, fish) == (old self).unrecorded(deed, fish) }
    }
  }
  // A fish that has gone learns nothing more, so its mind is made up.
  claim every method {
    every fish: Fish {
      if (old self).is_away(fish) {
        opinion.trust_of(fish, @chronicle.incidents)
          == opinion.trust_of(fish, old @chronicle.incidents)
      }
    }
  }

  // ---- Histories ----
  // Whatever the player does, a day only adds to the history that it began with.
  claim every method { continues(old @chronicle, @chronicle) }
  // A fish's history gains a visit just when it stops being a client. Since that visit stays, the
  // fish can't become a client again.
  claim every method {
    every fish: Fish { @visits_by_dusk(fish) == (old self).visits_by_dusk(fish) }
  }
  // No client stays once it's clean or has had enough, so each new visit's ending fits its figures.
  // The exceptions are also called between a bite and its answer.
  claim every method except [end_visit, answer_bite] {
    if (old self).is_settled() {
      @is_settled() and adds_sound_visits(old @chronicle, @chronicle, @day, @venue)
    }
  }
  // Support: so that all of a day's deeds and visits have the same day and place.
  claim every method { @day == old @day and @venue == old @venue }

  // ---- Cards ----
  // The day's parasites add up to what was counted at dawn.
  claim every method { @parasites_by_dusk() == (old self).parasites_by_dusk() }
  // A cleaner with too little food to reach dusk never comes to have enough.
  claim every method except [move_wrasse, nip, eat] {
    if (old self).is_settled() and (old self).lacks_food() { @lacks_food() }
  }
  // Nor does one that can't last until the first nip get anything to eat.
  claim every method except [move_wrasse, nip, eat] {
    if (old self).lacks_time() { @lacks_time() }
  }
  // Support: a fish learns nothing before it comes, so it brings the parasites that were counted.
  claim every method {
    every arrival in @expected {
      opinion.trust_of(arrival.fish, @chronicle.incidents)
        == opinion.trust_of(arrival.fish, old @chronicle.incidents)
    }
  }
  // Support: nothing adds to the food that's left, and a nip only moves some of it into the belly.
  claim every method except [step, move_wrasse, nip, eat] { @food_left() <= (old self).food_left() }
  claim every method except [step, tick] {
    if (old self).is_settled() { @most_crumbs() <= (old self).most_crumbs() }
  }
  // Support: in the day's first ticks no client is near enough for a nip to have a quarry.
  claim @ticks >= 0 and every swimmer in @swimmers { swimmer.is_approaching(@ticks) }
  claim @ticks >= approach_ticks or @pending_nip?.quarry is none

pub fn Shift.new(
  day: Day,
  venue: Venue,
  take chronicle: Chronicle,
  belly: Belly,
  seed: Int,
) -> Shift {
  // The day holds one visit for each fish in its line, and none for any other.
  claim every fish: Fish {
    result.visits_by_dusk(fish) - result.chronicle.visits.count(visit => visit.fish == fish)
      == if line.clients(day, venue, result.chronicle.incidents).has(fish) { 1 } else { 0 }
  }

  // Only the line and the locals that shun the station come near it. So a visitor that shuns it is
  // away all day, and will shun it tomorrow too.
  claim every fish: Fish {
    is_coming = if opinion.will_return(fish, result.chronicle.incidents) {
      fish.first_day <= day and venue.admits(fish)
    } else {
      fish.is_local()
    }

    result.is_away(fish) == not is_coming
  }

  claim result.is_settled()
  claim clients_among(result.expected) == line.clients(day, venue, result.chronicle.incidents)

  expected = schedule.arrivals(day, venue, chronicle.incidents)
  Shift { day, venue, chronicle, belly, expected, rng: random.stream(seed, day) }
}

pub fn Shift.tide(self) -> Tide { Tide.on(@day) }

pub fn Shift.seconds(self) -> F64 { F64(@ticks) / F64(ticks_per_second) }

pub fn Shift.is_over(self) -> Bool { @ticks >= ticks_per_day or @belly.is_empty() }

pub fn Shift.is_quiet(self) -> Bool { @swimmers.is_empty() }

pub fn Shift.covers(self) -> List<Cover> { reef.covers(@venue, @tide(), @seconds()) }

pub fn Shift.opinion_of(self, fish: Fish) -> Opinion {
  opinion.opinion_of(fish, @chronicle.incidents)
}

// The position among the swimmers of the client who is at the station.
pub fn Shift.served(self) -> Size? { @swimmers.find_where(swimmer => swimmer.errand == :served) }

// Everyone who is in the picture is looking, whether they're waiting, leaving or passing by.
fn Shift.onlookers(self, client: Fish) -> List<Onlooker> {
  present = @swimmers.filter(swimmer => swimmer.fish != client and reef.is_in_view(swimmer.eye()))
  present.map(swimmer => Onlooker { fish: swimmer.fish, eye: reef.point_of(swimmer.eye()) })
}

// What would be recorded if the wrasse took a bite where it is. It's none away from the client.
pub fn Shift.exposure(self) -> Incident? {
  client = @swimmers[try @served()]
  is_close = ((@wrasse.position - client.pose.center) / reef.at(290.0, 170.0)).length() <= 1.0
  if client.is_ready() and is_close { @imagine(:bit, client.fish, @wrasse.position) } else { none }
}

// Moves on by a sixtieth of a second of the player's time. The cues that this adds have an age
// of 0.
pub fn Shift.step(edit self) {
  claim food_adds_up(old self, self)

  if @is_over() { return }
  @age_last_press()
  for edit cue in @cues { cue.age += 1 }
  @cues.retain(cue => cue.age < cue_lifetime)
  @move_wrasse()

  // These steps and invariants carry the sum of food, and each fish's skin, across the ticks.
  prove @belly.total() == (old @belly).total_after(@food_taken() - (old self).food_taken())
  prove if @ticks < approach_ticks { @belly == old @belly }
  spec fed = @belly.total()
  spec taken = @food_taken()
  spec hunger = @venue.hunger(@tide())
  prove hunger >= 0
  for _ in 0..if @is_quiet() { quiet_pace } else { 1 } {
    invariant keep_their_skins(old self, self)
    invariant @food_taken() == taken
    invariant @venue.hunger(@tide()) == hunger
    invariant @belly.total() == max(fed - hunger * (@ticks - old @ticks), 0)

    @tick()
  }
}

fn Shift.tick(edit self) {
  // The end of the day leaves no visit unrecorded.
  claim if @is_over() and not (old self).is_over() { @swimmers.all(it => not it.is_client()) }

  // The day's hunger is spread evenly over its ticks.
  claim @ticks == old @ticks + Int(not (old self).is_over())
  spec hunger = if (old self).is_over() { 0 } else { (old @venue).hunger((old self).tide()) }
  claim @belly.total() == max((old @belly).total() - hunger, 0)

  // It leaves the reserve alone until the belly runs out, even if that's at the day's last tick.
  claim @belly.reserve == if old @belly.crumbs > hunger { old @belly.reserve } else { 0 }

  // One fish comes at each tick at which one can.
  spec is_one_due = not (old self).is_over() and (old self).can_admit()
  claim @expected.size == old @expected.size - if is_one_due { 1 } else { 0 }

  // No visitor is left in line or at the station once its patience is spent.
  claim (old self).is_over() or @swimmers.all(it => not has_overstayed(it))

  // Each tick counts against the fish that's at the station.
  claim (old self).is_over() or every was in old @swimmers {
    if was.errand == :served { @neglect_of(was.fish) == (old self).neglect_of(was.fish) + 1 }
  }

  if @is_over() { return }
  @admit_next()
  @serve_next()
  @ticks += 1
  had_reserve = @belly.reserve > 0
  @belly.burn_for_a_tick(@tide(), @venue)
  if had_reserve and @belly.reserve == 0 {
    @cues.push(Cue { event: :refilled, place: @wrasse.position })
  }

  // Without these steps, the proof that each fish keeps its skin needs a far longer search.
  prove skins_are_untouched(old self, self)
  @move_swimmers()
  prove skins_are_untouched(old self, self)
  @let_impatient_go()
  prove skins_are_untouched(old self, self)
  if @is_over() { @close() }
}

fn Shift.move_swimmers(edit self) {
  proved require every swimmer in @swimmers { swimmer.is_approaching(@ticks - 1) }
  claim every was in old @swimmers {
    if was.errand == :served { @neglect_of(was.fish) == (old self).neglect_of(was.fish) + 1 }
  }

  (tide, seconds) = (@tide(), @seconds())
  for edit swimmer in @swimmers { swimmer.swim(tide, seconds) }
  prove every swimmer in @swimmers { swimmer.is_approaching(@ticks) }
  prove if (old self).spares_slime() { @spares_slime() }
  @swimmers.retain(swimmer => not swimmer.has_gone())
}

// A client that finds every berth taken hangs back, out of sight, until one is free.
fn Shift.admit_next(edit self) {
  // A fish that's due does swim in, unless it needs a berth and there's none. It joins the back.
  claim @swimmers.size == old @swimmers.size + if (old self).can_admit() { 1 } else { 0 }
  claim (old @swimmers).is_prefix_of(@swimmers)

  berths = List.filled_by(reef.berths.size, berth => Size(berth))
  free = berths.filter(berth => @swimmers.all(swimmer => swimmer.errand != :waiting(berth)))
  next = @expected.find_where(it => it.tick <= @ticks and (it.is_passing or not free.is_empty()))
  position = next else return
  proof schedule.removing_leaves_the_rest(@expected, position)
  arrival = @expected.remove(position)
  if arrival.is_passing { return @swimmers.push(Swimmer.passer_by(arrival.fish)) }

  berth = free[@rng.below(free.size)]
  stance = @opinion_of(arrival.fish)
  @swimmers.push(Swimmer.client(arrival.fish, stance, @tide(), @venue, berth, edit @rng))
}

fn Shift.serve_next(edit self) {
  // An empty station goes to the waiting fish that arrived first, and nobody else moves.
  claim @swimmers.size == old @swimmers.size and every i, swimmer in old @swimmers {
    is_next = swimmer.is_client()
      and (old @swimmers).all(it => it.errand != :served)
      and (old @swimmers)[..i].all(it => not it.is_client())
    errand = if is_next { Errand.served } else { swimmer.errand }
    identical(@swimmers[i], Swimmer { ..swimmer, errand })
  }

  if @served() is not none { return }
  first = @swimmers.find_where(swimmer => swimmer.errand is :waiting(_)) else return
  @swimmers[first].errand = :served
}

fn Shift.let_impatient_go(edit self) {
  claim @swimmers.all(it => not has_overstayed(it))

  for index in 0..@swimmers.size {
    if not @swimmers[index].has_lost_patience() { continue }
    @record(:ignored, @swimmers[index].fish, @swimmers[index].pose.center)
    @end_visit(index, :gave_up)
  }

  prove if (old self).is_settled() {
    @is_settled() and adds_sound_visits(old @chronicle, @chronicle, @day, @venue)
  }

  @serve_next()  // One of them may have had the station.
}

// Nobody blames the cleaner for the sunset, so these visits end with no incident.
fn Shift.close(edit self) {
  proved require @is_over()
  claim @swimmers.all(it => not it.is_client())

  for index in 0..@swimmers.size {
    if @swimmers[index].is_client() { @end_visit(index, :closed) }
  }
}

// The incident that there would be if this were done now.
pub fn Shift.imagine(self, deed: Deed, client: Fish, place: Vector) -> Incident {
  claim @is_true_account(result, deed, client, place)

  // A fish whose eye isn't in the picture learns nothing of what's done to another.
  claim every fish: Fish {
    if fish != client and result.is_known_to(fish) {
      @swimmers.any(it => it.fish == fish and reef.is_in_view(it.eye()))
    }
  }

  Incident {
    day: @day,
    venue: @venue,
    deed,
    client,
    place: reef.point_of(place),
    onlookers: @onlookers(client),
    covers: @covers(),
  }
}

fn Shift.record(edit self, deed: Deed, client: Fish, place: Vector) {
  // A nip is judged where the wrasse's mouth is, and any other deed where its client is.
  proved require any swimmer in @swimmers {
    scene = if deed is :bit | :cleaned { @wrasse.position } else { swimmer.pose.center }
    swimmer.fish == client and swimmer.is_client() and identical(place, scene)
  }

  claim recorded_just(old self, self, deed, client, place)
  claim accounted_for(old self, self, deed, client)
  claim if (old self).is_settled_but_for(client) {
    adds_sound_visits(old @chronicle, @chronicle, @day, @venue)
  }

  claim only_the_disgusted_left(old @swimmers, self, client)

  incident = @imagine(deed, client, place)
  for swimmer in @swimmers {
    if not incident.is_known_to(swimmer.fish) { continue }
    event = Event.judged(incident.impression_on(swimmer.fish))
    @cues.push(Cue { event, place: swimmer.eye() })
  }

  // Those who are still to come saw none of it. These steps show that, so the cards stay true.
  prove every arrival in @expected { @swimmers.all(it => it.fish != arrival.fish) }
  prove every arrival in @expected { not incident.is_known_to(arrival.fish) }
  prove every fish in clients_among(@expected) { @expected.any(it => it.fish == fish) }
  @chronicle.add_incident(incident)
  prove every fish in clients_among(@expected) {
    opinion.trust_of(fish, @chronicle.incidents) == opinion.trust_of(fish, old @chronicle.incidents)
  }

  prove every arrival in @expected {
    opinion.trust_of(arrival.fish, @chronicle.incidents)
      == opinion.trust_of(arrival.fish, old @chronicle.incidents)
  }

  prove @parasites_to_come() == (old self).parasites_to_come()
  @let_disgusted_go(client)
}

// A visitor that has seen enough of how `client` is treated doesn't stay for its own turn.
fn Shift.let_disgusted_go(edit self, client: Fish) {
  claim if (old self).is_settled_but_for(client) {
    adds_sound_visits(old @chronicle, @chronicle, @day, @venue)
  }

  claim only_the_disgusted_left(old @swimmers, self, client)

  for index in 0..@swimmers.size {
    fish = @swimmers[index].fish
    if fish == client or fish.is_local() or @swimmers[index].errand is not :waiting(_) { continue }
    if @opinion_of(fish) == :shunning { @end_visit(index, :put_off) }
  }
}

fn Shift.end_visit(edit self, index: Size, ending: Ending) {
  proved require index < @swimmers.size and @swimmers[index].is_client()
  proved require @is_true_ending(@swimmers[index], ending)

  spec visit = (old @swimmers[index]).visit(old @day, old @venue, ending)
  claim @chronicle.visits == old @chronicle.visits + [visit]
  claim @chronicle.incidents == old @chronicle.incidents
  claim identical(@swimmers, (old @swimmers).with_item_at(index, Swimmer {
    ..old @swimmers[index],
    errand: :leaving,
  }))

  claim every fish: Fish {
    every deed: Deed {
      is_shown = fish == visit.fish and ending.shows(deed)
      @unrecorded(deed, fish) == (old self).unrecorded(deed, fish) + Int(is_shown)
    }
  }

  @chronicle.add_visit(@swimmers[index].visit(@day, @venue, ending))
  @swimmers[index].errand = :leaving
}
