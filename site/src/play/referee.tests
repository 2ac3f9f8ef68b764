// A referee that watches whole days from outside. From what it sees before and after each step, it
// works out what should have been recorded. It shares none of the day's helpers or claims.
import random { Rng }
import ../rules/belly { Food }
import ../rules/chronicle { Chronicle, Ending, Visit }
import ../rules/fish { Fish }
import ../rules/incident { Deed, Incident, Onlooker }
import ../rules/line
import ../rules/samples
import ../rules/sight { Point }
import ../rules/skin { Morsel }
import ../rules/tide { Day, Tide }
import ../rules/venue { Venue }
import ./reef { Vector }
import ./shift { Shift }
import ./swimmer { Swimmer }
import ./wrasse { Order }

fn eaten(swimmer: Swimmer, food: Food) -> Size {
  swimmer.skin.morsels.count(morsel => morsel.food == food and morsel.is_eaten)
}

fn is_clean(swimmer: Swimmer) -> Bool {
  swimmer.skin.morsels.all(morsel => morsel.food == :slime or morsel.is_eaten)
}

// Each fish that was near both before a step and after it, as it was and as it is.
fn changes(before: Shift, after: Shift) -> List<(Swimmer, Swimmer)> {
  before.swimmers.filter_map(
    was => (was, try after.swimmers.first_where(it => it.fish == was.fish))
  )
}

fn nearest_point(place: Vector) -> Point {
  Point { x: (place.x + 0.5).to_int_clamped(0, 2000), y: (place.y + 0.5).to_int_clamped(0, 2000) }
}

fn is_looking(swimmer: Swimmer) -> Bool {
  eye = swimmer.eye()
  0.0 <= eye.x <= 1280.0 and 0.0 <= eye.y <= 720.0
}

fn witnessed(scene: Shift, deed: Deed, client: Fish, place: Vector) -> Incident {
  var onlookers = List<Onlooker>()
  for other in scene.swimmers {
    if other.fish == client or not is_looking(other) { continue }
    onlookers.push(Onlooker { fish: other.fish, eye: nearest_point(other.eye()) })
  }

  covers = reef.shoals(scene.tide(), F64(scene.ticks) / 60.0) + reef.rocks_at(scene.venue)
  expect covers.size == [14, 21, 0][Int(scene.venue)] + [2, 2, 2, 3, 1][scene.day - 1]
  Incident {
    day: scene.day,
    venue: scene.venue,
    deed,
    client,
    place: nearest_point(place),
    onlookers,
    covers,
  }
}

// `unpicked` has the ticks that each visitor has spent at the station since it got there or was
// last picked. None is still there after 12 seconds of them.
fn check_neglect(before: Shift, after: Shift, edit unpicked: Map<Fish, Int>) {
  for (was, now) in changes(before, after) {
    if was.errand != :served or was.fish.is_local() { continue }
    is_picked = eaten(now, :parasite) > eaten(was, :parasite)
    unpicked[was.fish] = if is_picked { 1 } else { unpicked[was.fish] + 1 }
  }

  visitor =
    after.swimmers.first_where(it => it.errand == :served and not it.fish.is_local()) else return

  // One that got the station during this step has grown at each tick since.
  grown = ((1.0 - visitor.pose.scale) / 0.6).ln() / 0.94.ln()
  if not unpicked.has(visitor.fish) { unpicked[visitor.fish] = grown.round().to_int_clamped(0, 6) }
  expect unpicked[visitor.fish] < 12 * 60
}

// A nip lands before the fish move, and patience runs out after they have.
fn check_deeds(before: Shift, after: Shift, unpicked: Map<Fish, Int>) {
  var nipped = List<Incident>(), ignored = List<Incident>()
  for (was, now) in changes(before, after) {
    is_neglected = was.errand == :served and unpicked.get(was.fish) == 12 * 60
    if eaten(now, :slime) > eaten(was, :slime) {
      nipped.push(witnessed(before, :bit, now.fish, after.wrasse.position))
    } else if is_clean(now) and not is_clean(was) {
      nipped.push(witnessed(before, :cleaned, now.fish, after.wrasse.position))
    } else if was_sent_off(was, now) {
      nipped.push(witnessed(before, :rushed, now.fish, was.pose.center))
    } else if is_neglected or (now.waited > was.waited and now.waited == now.patience) {
      ignored.push(witnessed(after, :ignored, now.fish, now.pose.center))
    }
  }

  // Of two that run out of patience together, the second may leave in disgust over the first.
  ignored.retain(it => after.chronicle.visits_of(it.client).last()?.ending != :put_off)
  expect after.chronicle.incidents[before.chronicle.incidents.size..] == nipped + ignored
}

// A fish that makes way has begun to shrink by the end of the step. One that dusk sends home
// hasn't.
fn was_sent_off(was: Swimmer, now: Swimmer) -> Bool {
  made_way = was.errand == :served and now.pose.scale < was.pose.scale
  made_way and not now.fish.is_local()
}

fn check_visits(before: Shift, after: Shift) {
  var ended = Set<Visit>()
  for (was, now) in changes(before, after) {
    if now.errand != :leaving or was.errand == :leaving { continue }
    ended.add(Visit {
      fish: now.fish,
      day: before.day,
      venue: before.venue,
      brought: now.skin.morsels.count(morsel => morsel.food == :parasite),
      picked: eaten(now, :parasite),
      bites: eaten(now, :slime),
      ending: ending_of(now, before, after),
    })
  }

  added = after.chronicle.visits[before.chronicle.visits.size..]
  expect added.size == ended.size and Set.of(added) == ended
}

fn ending_of(client: Swimmer, before: Shift, after: Shift) -> Ending {
  deeds = after.chronicle.incidents[before.chronicle.incidents.size..]
  suffered = deeds.last_where(it => it.client == client.fish)?.deed
  if suffered == :cleaned { return :spotless }
  if suffered == :rushed { return :sent_off }
  if suffered == :ignored { return :gave_up }
  if eaten(client, :slime) == (if client.fish.is_local() { 2 } else { 1 }) { return :bolted }

  never_came_forward = client.pose.scale == swimmer.distant_scale
  is_disgusted = not client.fish.is_local() and after.opinion_of(client.fish) == :shunning
  if never_came_forward and is_disgusted { return :put_off }
  expect after.ticks == 4500 or after.belly.percent() == 0
  :closed
}

// At most one morsel goes at a step, from the fish at the station, and right by the wrasse's mouth.
// Food and hunger are counted a crumb at a time, and there are 4500 to a percent.
fn check_meals(before: Shift, after: Shift) {
  var belly = Int(before.belly.crumbs), reserve = Int(before.belly.reserve), meals = 0
  for (was, now) in changes(before, after) {
    expect now.skin.morsels.size == was.skin.morsels.size
    for i, morsel in was.skin.morsels {
      if now.skin.morsels[i] == morsel { continue }
      expect now.skin.morsels[i] == Morsel { ..morsel, is_eaten: true } and was.errand == :served
      expect (was.place_of(morsel) - after.wrasse.position).length() <= 28.0
      for _ in 0..4500 * if morsel.food == :slime { 10 } else { 2 } {
        if belly < 4500 * 100 { belly += 1 } else if reserve < 4500 * 20 { reserve += 1 }
      }

      meals += 1
    }
  }

  for _ in 0..(after.ticks - before.ticks) * before.venue.hunger(Tide.on(before.day)) {
    if belly > 0 { belly -= 1 }
    if belly == 0 { (belly, reserve) = (reserve, 0) }
  }

  expect meals <= 1 and after.belly.crumbs == belly and after.belly.reserve == reserve
}

// No fish comes or goes within the picture, and one that has swum out of it stays out.
fn check_comings_and_goings(before: Shift, after: Shift) {
  // A quiet step is six ticks long, which is time for a newcomer to swim in.
  if before.is_quiet() { return }
  stayed = changes(before, after)
  for swimmer in before.swimmers[..] + after.swimmers[..] {
    expect stayed.any(it => it.0.fish == swimmer.fish) or not is_looking(swimmer)
  }

  for (was, now) in stayed {
    if was.errand == :leaving and not is_looking(was) { expect not is_looking(now) }
  }
}

// `came` has the clients so far, in the order that they swam in. One fish is served at a time, and
// none goes ahead of an earlier one unless the wrasse is there to call it.
fn check_turns(before: Shift, after: Shift, edit came: List<Fish>) {
  clients = after.swimmers.filter(it => it.errand is :waiting(_) | :served)
  came.append(clients.map(it => it.fish).filter(fish => not came.has(fish)))
  expect clients.count(it => it.errand == :served) == min(clients.size, 1)
  expect Set.of(clients.map(it => it.errand)).size == clients.size  // No two share a berth.
  for (was, now) in changes(before, after) {
    if now.errand != :served or was.errand == :served { continue }
    is_next = came.first_where(fish => clients.any(it => it.fish == fish)) == now.fish
    expect is_next or (after.wrasse.position - was.pose.center).length() <= 115.0
  }
}

// What the referee remembers of the player's nips. `target` is the morsel that the latest is to
// take.
data Nips {
  steps: Int = 0,
  latest: (Int, Vector)? = none,
  is_under_way: Bool = false,
  is_repeat: Bool = false,
  target: (Fish, Size)? = none,
}

// Passes an order on, and notes what should come of it.
fn give(edit today: Shift, order: Order, edit nips: Nips) {
  before = copy today
  today.order(order)
  aim = match order {
    :nip_at(place) => place
    :nip => before.wrasse.position
    :follow(_) | :head(_) => return
  }

  is_repeat =
    nips.latest is some((step, place)) and nips.steps - step < 30 and (aim - place).length() <= 30.0
  nips.latest = (nips.steps, aim)
  if is_repeat and nips.is_under_way {
    expect today.wrasse == before.wrasse and today.pending_nip == before.pending_nip
    return
  }

  nips.is_under_way = not before.wrasse.is_dazed()
  nips.is_repeat = is_repeat
  nips.target = none
  for client in before.swimmers {
    morsel = client.morsel_at(aim) else continue
    is_spared = is_repeat and client.skin.morsels[morsel].food == :slime
    if not is_spared { nips.target = (client.fish, morsel) }
  }
}

// A nip takes its target as it lands, unless that fish has left the station. Nothing else is taken.
fn check_nips(before: Shift, after: Shift, edit nips: Nips) {
  deeds = after.chronicle.incidents[before.chronicle.incidents.size..]
  has_landed = deeds.any(it => it.deed == :rushed)
    or after.cues.any(cue => cue.age == 0 and cue.event is :ate(_) | :missed | :called)
  for (was, now) in changes(before, after) {
    for i, morsel in was.skin.morsels {
      is_taken = has_landed and was.errand == :served and nips.target == (was.fish, i)
      expect (now.skin.morsels[i] != morsel) == is_taken
    }
  }

  // A repeat calls nobody while a visitor is at the station.
  if nips.is_repeat and before.swimmers.any(it => it.errand == :served and not it.fish.is_local()) {
    expect deeds.all(it => it.deed != :rushed)
    expect after.cues.all(cue => cue.age > 0 or cue.event != :called)
  }

  expect nips.is_under_way or not has_landed
  if has_landed { nips.is_under_way = false }
  nips.steps += 1
}

// Goes for a fish, or roughly for a morsel, even one that has gone. Slime is rarer, since it
// empties the line.
fn any_order(today: Shift, edit rng: Rng) -> Order? {
  if today.is_quiet() { return none }
  anyone = today.swimmers[rng.below(today.swimmers.size)]
  if rng.below(5) == 0 { return :nip_at(anyone.pose.center) }

  closest = try today.swimmers.max_by(swimmer => swimmer.pose.scale)
  food = if rng.below(10) == 0 { Food.slime } else { Food.parasite }
  morsels = closest.skin.morsels.filter(morsel => morsel.food == food)
  if morsels.is_empty() { return none }
  wobble = reef.at(rng.float() - 0.5, rng.float() - 0.5) * 50.0
  place = closest.place_of(morsels[rng.below(morsels.size)]) + wobble
  match rng.below(8) {
    0 => :follow(place)
    1 => :head(wobble)
    2 => :nip
    else => :nip_at(place)
  }
}

// Sometimes nips again soon after the latest nip and near it, on either side of both of a repeat's
// limits.
fn second_try(nips: Nips, edit rng: Rng) -> Order? {
  (step, place) = try nips.latest
  if nips.steps - step > 35 or rng.below(25) != 0 { return none }
  slip = reef.at(rng.float() - 0.5, rng.float() - 0.5) * 60.0
  if rng.below(4) == 0 { :nip } else { :nip_at(place + slip) }
}

// The reef begins with every kind of opinion.
fn mixed_day(day: Day, venue: Venue, edit rng: Rng) -> Shift {
  var chronicle = Chronicle()
  for fish in Fish.all {
    deed = if rng.below(2) == 0 { Deed.cleaned } else { Deed.ignored }
    for _ in 0..rng.below(5) { chronicle.add_incident(samples.incident(deed, fish, day: 0)) }
  }

  belly = samples.fed_in_all(70 + 10 * rng.below(6))
  Shift(day, venue, chronicle, belly, rng.below(1000))
}

// A hasty player often nips twice, and a distracted one leaves clients alone for seconds on end.
type Manner = steady | hasty | distracted

fn referee(day: Day, venue: Venue, seed: Int, manner: Manner = :steady) -> Shift {
  var rng = random.new(seed)
  var today = mixed_day(day, venue, edit rng)
  var came = List<Fish>(), nips = Nips {}, unpicked = Map<Fish, Int>()
  queue = line.clients(day, :coral_head, today.chronicle.incidents)
    .filter(fish => fish.is_local() or venue != :grotto)
  pace = (15 + rng.below(60)) * if manner == :distracted { 6 } else { 1 }
  while not today.is_over() {
    if rng.below(pace) == 0 and any_order(today, edit rng) is some(order) {
      give(edit today, order, edit nips)
    }

    if manner == :hasty and second_try(nips, edit rng) is some(order) {
      give(edit today, order, edit nips)
    }

    before = copy today
    today.step()
    check_neglect(before, today, edit unpicked)
    check_deeds(before, today, unpicked)
    check_visits(before, today)
    check_meals(before, today)
    check_nips(before, today, edit nips)
    check_comings_and_goings(before, today)
    check_turns(before, today, edit came)
  }

  expect came == queue[..came.size]
  today
}

test "whatever is nipped, the record is what a referee would have written" (
  day: Day,
  venue: Venue,
  seed: u16,
) {
  set_time_limit(2m)
  expect referee(day, venue, seed).is_over()
}

test "however nips are repeated, each takes just what a referee says" (
  day: Day,
  venue: Venue,
  seed: u16,
) {
  set_time_limit(2m)
  expect referee(day, venue, seed, manner: :hasty).is_over()
}

test "however long clients are left, each leaves just when a referee says" (
  day: Day,
  venue: Venue,
  seed: u16,
) {
  set_time_limit(2m)
  expect referee(day, venue, seed, manner: :distracted).is_over()
}

test "a local that makes way on a day's last tick hasn't been sent off" {
  expect referee(3, :coral_head, 124).chronicle.visits_of(:humbug).map(it => it.ending)
    == [Ending.closed]
}

test "the referee's days have every kind of deed and of ending" {
  set_time_limit(2m)
  days = List.filled_by(10, seed => referee(1 + seed % 5, :coral_head, seed))
  incidents = days.flat_map(day => day.chronicle.incidents.filter(it => it.day > 0))
  for ending in Ending.all {
    expect days.any(day => day.chronicle.visits.any(visit => visit.ending == ending))
  }

  for deed in Deed.all {
    expect incidents.any(
      it => it.deed == deed and it.witnesses().size > 0 and it.unaware().size > 0
    )
  }
}
