import ../rules/samples
import ../wording
import ./autopilot
import ./career { Career }
import ./players

// Days to start from

fn first_day() -> Shift { Shift(1, :coral_head, Chronicle(), Belly(), 7) }

// In the first seconds of a day, the station can be seen from one of these and not from the other.
const open_berth = 2
const hidden_berth = 5

// Zip is at the station on day 2, and Bertha, Sunny and `last` wait in that order. Only `last` has
// lost any trust. The rest of the reef has been bitten, and stays away.
fn second_day(last: Fish, trust: Int, berth: Size) -> Shift {
  group: List<Fish> = [:zip, :bertha, :sunny, last]
  var chronicle = Chronicle()
  for fish in Fish.all.filter(it => it.first_day == 1 and not group.has(it)) {
    chronicle.add_incident(samples.incident(:bit, fish))
  }

  for _ in trust..0 {
    chronicle.add_incident(samples.incident(:rushed, :rio, seen_by: [last]))
  }

  var shift = Shift(2, :coral_head, chronicle, Belly(), 7)
  run(edit shift, 4)
  for (fish, place) in [(Fish.bertha, Size(4)), (Fish.sunny, Size(0)), (last, berth)] {
    shift.swimmers[index_of(shift, fish)].errand = :waiting(place)
  }

  run(edit shift, 2)
  expect clients(shift) == group and served_fish(shift) == :zip and trust_of(shift, last) == trust
  shift
}

// Each fish begins within two points of shunning the cleaner.
fn tense_day(day: Day, edit rng: Rng) -> Shift {
  var chronicle = Chronicle()
  for fish in Fish.all {
    for _ in 0..2 { chronicle.add_incident(samples.incident(:ignored, fish)) }
  }

  witnesses = Fish.all.filter(_ => rng.below(2) == 0)
  chronicle.add_incident(samples.incident(:cleaned, :zip, seen_by: witnesses))
  Shift(day, :coral_head, chronicle, Belly(), rng.below(1000))
}

// The player's moves

fn run(edit shift: Shift, seconds: Int) {
  for _ in 0..seconds * ticks_per_second { shift.step() }
}

fn click(edit shift: Shift, place: Vector, then_steps: Int = 60) {
  shift.order(:nip_at(place))
  for _ in 0..then_steps { shift.step() }
}

// Lands a nip without waiting for the wrasse to get there.
fn land(edit shift: Shift, pending: Nip) {
  shift.pending_nip = pending
  shift.nip(pending.aim)
  shift.pending_nip = none
}

fn nip_now(edit shift: Shift, place: Vector) {
  land(edit shift, Nip { aim: place, quarry: shift.quarry_at(place) })
}

// Nips the first of the client's morsels of this kind, and returns where that was.
fn nip_one(edit shift: Shift, food: Food) -> Vector {
  client = shift.swimmers[shift.served() else panic("nobody is at the station")]
  morsel = client.skin.morsels.first_where(it => it.food == food and not it.is_eaten)
  place = client.place_of(morsel else panic("there's none left"))
  nip_now(edit shift, place)
  place
}

fn pick_clean(edit shift: Shift, fish: Fish) {
  expect served_fish(shift) == fish
  while served_fish(shift) == fish { _ = nip_one(edit shift, :parasite) }
}

fn call_forward(edit shift: Shift, fish: Fish) {
  swimmer = shift.swimmers.first_where(it => it.fish == fish) else panic("it isn't here")
  nip_now(edit shift, copy swimmer.pose.center)
  run(edit shift, 1)
}

// Nips a fish or a morsel, whatever that fish is doing. Slime is rarer, since it empties the line.
fn nip_at_random(edit shift: Shift, edit rng: Rng) {
  if shift.is_quiet() { return }
  if rng.below(3) == 0 {
    return shift.order(:nip_at(shift.swimmers[rng.below(shift.swimmers.size)].pose.center))
  }

  food = if rng.below(12) == 0 { Food.slime } else { Food.parasite }
  closest = shift.swimmers.max_by(swimmer => swimmer.pose.scale) else return
  morsel = closest.skin.morsels.first_where(it => it.food == food and not it.is_eaten) else return
  shift.order(:nip_at(closest.place_of(morsel)))
}

// Questions about a day

fn clients(shift: Shift) -> List<Fish> {
  shift.swimmers.filter(swimmer => swimmer.is_client()).map(swimmer => swimmer.fish)
}

fn index_of(shift: Shift, fish: Fish) -> Size {
  shift.swimmers.find_where(it => it.fish == fish) else panic("it isn't here")
}

fn served_fish(shift: Shift) -> Fish? { shift.swimmers[try shift.served()].fish }

fn trust_of(shift: Shift, fish: Fish) -> Int { opinion.trust_of(fish, shift.chronicle.incidents) }

fn would_come_tomorrow(shift: Shift, fish: Fish) -> Bool {
  line.clients(shift.day + 1, :coral_head, shift.chronicle.incidents).has(fish)
}

// What the fish's story would list at dusk, if nothing more were nipped.
fn story_at_dusk(take shift: Shift, fish: Fish) -> Text {
  run(edit shift, 75)
  shift.chronicle.visits_of(fish).map(wording.visit).join(" | ")
}

// The line

test "the first to arrive is served, and the rest of its group wait" {
  var shift = first_day()
  run(edit shift, 5)
  expect clients(shift) == [Fish.gus, :pia, :dot, :morag]
  expect shift.served() == 0
}

test "a visitor gives up after nine seconds, and holds it against the cleaner" {
  var shift = first_day()
  run(edit shift, 9)
  expect clients(shift).has(:pia)
  run(edit shift, 1)
  expect clients(shift) == [Fish.gus, :dot, :morag]
  expect shift.opinion_of(:pia) == :wary
}

test "locals wait until dusk" {
  var shift = first_day()
  run(edit shift, 80)
  expect shift.ticks == ticks_per_day and shift.chronicle.visits.size == 7
  for visit in shift.chronicle.visits {
    expect visit.ending == if visit.fish.is_local() { Ending.closed } else { Ending.gave_up }
  }
}

test "a local that shuns the station swims past and looks, but pays no visit" {
  var chronicle = Chronicle()
  chronicle.add_incident(samples.incident(:bit, :gus))
  var shift = Shift(2, :coral_head, chronicle, Belly(), 7)
  run(edit shift, 5)
  expect shift.onlookers(:pia).any(onlooker => onlooker.fish == :gus)
  run(edit shift, 70)
  expect shift.chronicle.visits_of(:gus).is_empty()
  expect shift.swimmers.all(swimmer => swimmer.fish != :gus)
}

test "a client hangs back while every berth is taken, and keeps its place in the line" {
  locals = Fish.all.filter(fish => fish.is_local())
  var chronicle = Chronicle()
  chronicle.add_incident(samples.incident(:cleaned, :gus, seen_by: locals))
  var shift = Shift(4, :coral_head, chronicle, samples.fed(100), 7)

  // Everyone is due by now, but the seven locals fill the station and its six berths.
  run(edit shift, 55)
  expect clients(shift) == locals
  expect story_at_dusk(shift, :pia) == ""

  pick_clean(edit shift, :gus)
  run(edit shift, 1)
  expect clients(shift) == locals[1..] + [Fish.pia]
}

// Nips and bites

test "nipping the same parasite twice feeds the cleaner once" {
  var shift = first_day()
  run(edit shift, 5)
  hungry = shift.belly.percent()
  place = nip_one(edit shift, :parasite)
  nip_now(edit shift, place)
  expect shift.belly.percent() == hungry + 2
}

test "a nip that was aimed at one client takes nothing from the next" {
  var shift = first_day()
  run(edit shift, 5)
  quarry = shift.quarry_at(autopilot.places_of(shift, :parasite)[0])
  expect quarry?.fish == :gus
  pick_clean(edit shift, :gus)
  run(edit shift, 2)
  land(edit shift, Nip { aim: reef.station, quarry })
  expect served_fish(shift) == :pia
  expect shift.swimmers[index_of(shift, :pia)].skin.morsels.all(it => not it.is_eaten)
}

test "the last parasite ends the visit, and the next in line comes forward" {
  var shift = first_day()
  run(edit shift, 5)
  for _ in 0..5 { _ = nip_one(edit shift, :parasite) }
  expect shift.chronicle.visits.map(it => (it.fish, it.picked, it.ending))
    == [(Fish.gus, 5, Ending.spotless)]
  shift.step()
  expect shift.served() == 1
}

test "a grouper dazes the cleaner for one bite, and bolts at the second" {
  var shift = first_day()
  run(edit shift, 5)
  _ = nip_one(edit shift, :slime)
  expect shift.wrasse.is_dazed() and clients(shift).has(:gus)
  run(edit shift, 2)
  expect not shift.wrasse.is_dazed()
  _ = nip_one(edit shift, :slime)

  // Pia saw the bite, and left first.
  expect shift.chronicle.visits.map(it => (it.bites, it.ending))
    == [(0, Ending.put_off), (2, Ending.bolted)]
}

test "a visitor bolts at the first bite" {
  var shift = first_day()
  run(edit shift, 5)
  call_forward(edit shift, :pia)
  _ = nip_one(edit shift, :slime)
  expect not clients(shift).has(:pia) and not shift.wrasse.is_dazed()
}

test "whatever is nipped, a client has one true visit, and then never waits or is served" (
  seed: u16,
  day: Day,
) {
  var rng = random.new(seed)
  var shift = tense_day(day, edit rng), came = Set<Fish>()
  while not shift.is_over() {
    if rng.below(25) == 0 { nip_at_random(edit shift, edit rng) }
    shift.step()
    for fish in clients(shift) { came.add(fish) }
    for swimmer in shift.swimmers {
      skin = swimmer.skin
      told =
        shift.chronicle.visits_of(swimmer.fish).map(it => (it.day, it.brought, it.picked, it.bites))
      if came.has(swimmer.fish) and not swimmer.is_client() {
        expect told
          == [(Int(shift.day), skin.brought(:parasite), skin.eaten(:parasite), skin.eaten(:slime))]
      } else {
        expect told.is_empty()
      }
    }
  }

  expect clients(shift).is_empty() and shift.chronicle.visits.size == came.size
}

// Repeats

test "a click is a repeat for less than half a second, and up to 30 units away" {
  (steps, distance, bites) =
    each((0, 30.0, 0), (29, 30.0, 0), (30, 30.0, 1), (29, 30.1, 1), (0, 30.1, 1))
  var shift = first_day()
  for _ in 0..180 - steps { shift.step() }

  // The second click comes at 3 s, in the middle of a patch of slime. The first is just below it.
  click(edit shift, reef.at(683.0, 418.0 + distance), then_steps: steps)
  click(edit shift, reef.at(683.0, 418.0))
  expect shift.swimmers[0].skin.eaten(:slime) == bites
}

test "a quick second try still picks a parasite" {
  var shift = first_day()
  run(edit shift, 3)
  parasite = autopilot.places_of(shift, :parasite)[0]
  click(edit shift, parasite - reef.at(0.0, 29.0), then_steps: 15)
  expect shift.cues.map(cue => cue.event) == [Event.missed]
  click(edit shift, parasite)
  expect shift.swimmers[0].skin.parasites_left() == 4
}

test "a quick second try still calls a waiting fish" {
  var shift = first_day()
  run(edit shift, 4)
  pia = copy shift.swimmers[1].pose.center
  click(edit shift, pia + reef.at(125.0, 0.0), then_steps: 25)
  expect shift.cues.map(cue => cue.event) == [Event.missed]
  click(edit shift, pia + reef.at(100.0, 0.0))
  expect served_fish(shift) == :pia
}

test "a double click on a waiting fish still calls it over a visitor, by its first click" {
  var shift = first_day()
  run(edit shift, 4)
  call_forward(edit shift, :pia)
  morag = copy shift.swimmers[index_of(shift, :morag)].pose.center
  click(edit shift, morag, then_steps: 5)
  click(edit shift, morag)
  expect served_fish(shift) == :morag
}

test "a quick second try calls nobody over a visitor, and a slow one does" {
  (gap, served) = each((29, Fish.pia), (30, Fish.morag))
  var shift = first_day()
  run(edit shift, 4)
  call_forward(edit shift, :pia)
  morag = copy shift.swimmers[index_of(shift, :morag)].pose.center
  shift.order(:follow(morag))
  run(edit shift, 1)
  click(edit shift, morag - reef.at(0.0, 88.0), then_steps: gap)
  expect served_fish(shift) == :pia
  click(edit shift, morag - reef.at(0.0, 60.0))
  expect served_fish(shift) == served
}

// Calling a fish forward

test "a local that makes way keeps its place and its parasites, but a visitor leaves" {
  var shift = first_day()
  run(edit shift, 5)
  _ = nip_one(edit shift, :parasite)
  call_forward(edit shift, :pia)
  call_forward(edit shift, :morag)
  expect shift.chronicle.visits.map(it => (it.fish, it.ending)) == [(Fish.pia, Ending.sent_off)]
  for _ in 0..5 { _ = nip_one(edit shift, :parasite) }
  shift.step()
  expect shift.served() == 0 and shift.swimmers[0].skin.parasites_left() == 4
}

test "a called visitor that comes to shun the cleaner leaves, and the next in line is served" {
  var shift = second_day(:pia, -4, open_berth)
  call_forward(edit shift, :pia)
  expect story_at_dusk(shift, :pia)
    == "Day 2 at the Coral Head: 0 of 4 parasites picked. Left in disgust."
  expect story_at_dusk(shift, :zip)
    == "Day 2 at the Coral Head: 0 of 5 parasites picked. Sent off early."
  expect trust_of(shift, :pia) == -5 and served_fish(shift) == :bertha
  expect clients(shift) == [Fish.bertha, :sunny]
}

test "the station stands empty if the called visitor leaves and nobody else waits" {
  var shift = second_day(:pia, -4, open_berth)
  for fish in [Fish.bertha, :sunny] { shift.end_visit(index_of(shift, fish), :gave_up) }
  call_forward(edit shift, :pia)
  expect clients(shift).is_empty() and shift.cues.all(cue => cue.event != :called)

  (pia, belly) = (shift.swimmers[index_of(shift, :pia)], shift.belly)
  for morsel in pia.skin.morsels { nip_now(edit shift, pia.place_of(morsel)) }
  expect shift.belly == belly and clients(shift).is_empty()
}

test "a called visitor is served if a rock hid the sending off" {
  var shift = second_day(:pia, -4, hidden_berth)
  call_forward(edit shift, :pia)
  expect trust_of(shift, :pia) == -4
  pick_clean(edit shift, :pia)
  expect trust_of(shift, :pia) == -1
  expect story_at_dusk(shift, :pia)
    == "Day 2 at the Coral Head: 4 of 4 parasites picked. Left spotless."
}

test "a called visitor is served if the sending off leaves it just short of shunning" {
  var shift = second_day(:pia, -3, open_berth)
  call_forward(edit shift, :pia)
  expect trust_of(shift, :pia) == -4 and served_fish(shift) == :pia
  expect story_at_dusk(shift, :pia)
    == "Day 2 at the Coral Head: 0 of 4 parasites picked. Gave up waiting."
}

test "a called visitor is served though another leaves in disgust" {
  var shift = second_day(:pia, -4, open_berth)
  call_forward(edit shift, :sunny)
  expect served_fish(shift) == :sunny
  expect story_at_dusk(shift, :sunny)
    == "Day 2 at the Coral Head: 0 of 5 parasites picked. Gave up waiting."
  expect story_at_dusk(shift, :zip)
    == "Day 2 at the Coral Head: 0 of 5 parasites picked. Sent off early."
  expect story_at_dusk(shift, :pia)
    == "Day 2 at the Coral Head: 0 of 4 parasites picked. Left in disgust."
}

test "a called local is served even if it comes to shun the cleaner" {
  var shift = second_day(:dot, -4, open_berth)
  call_forward(edit shift, :dot)
  expect trust_of(shift, :dot) == -5
  pick_clean(edit shift, :dot)
  expect trust_of(shift, :dot) == -2
  expect story_at_dusk(shift, :dot)
    == "Day 2 at the Coral Head: 4 of 4 parasites picked. Left spotless."
}

// Who sees a deed, and what comes of that

test "a bite is seen from open water, but not from behind the tall rocks" {
  var shift = first_day()
  run(edit shift, 4)
  (shift.swimmers[2].errand, shift.swimmers[3].errand) = (:waiting(2), :waiting(5))
  run(edit shift, 3)
  _ = nip_one(edit shift, :slime)
  expect shift.opinion_of(:dot) == :shunning and shift.opinion_of(:morag) == :curious
}

test "the lowest berth on the right sees a bite at the Sandbar, but not at the Coral Head" {
  (venue, loss) = each((Venue.sandbar, 5), (Venue.coral_head, 0))
  var shift = Shift(2, venue, Chronicle(), Belly(), 7)
  run(edit shift, 4)
  shift.swimmers[index_of(shift, :dot)].errand = :waiting(5)
  run(edit shift, 3)
  shift.record(:bit, :gus, copy shift.swimmers[0].pose.center)
  expect trust_of(shift, :dot) == -loss and shift.chronicle.incidents[0].venue == venue
}

test "the lines of sight that are shown are those that a bite there is judged by" (seed: u8) {
  var shift = Shift(1, :coral_head, Chronicle(), Belly(), seed)
  shift.order(:follow(reef.station))
  run(edit shift, 5)
  shown = shift.exposure() else panic("no lines are shown")
  shift.answer_bite(0, copy shift.wrasse.position)
  expect shift.chronicle.incidents == [shown] and shown.onlookers.size == 3
}

test "a fish looks from its eye, and only once that's in the picture" {
  var shift = first_day()
  run(edit shift, 1)
  shift.step()
  expect clients(shift) == [Fish.gus, :pia] and shift.onlookers(:gus).is_empty()

  // Pia waits on the left and faces right, so the eye is well ahead of the middle of the body.
  run(edit shift, 3)
  ahead = reef.place_of(shift.onlookers(:gus)[0].eye) - shift.swimmers[1].pose.center
  expect 45.0 < ahead.x < 60.0
}

test "a passing shoal hides the station for a while from a berth that no rock covers" {
  var shift = first_day()
  run(edit shift, 4)
  shift.swimmers[2].errand = :waiting(0)
  var views = Set<Bool>()
  for _ in 0..10 {
    run(edit shift, 2)
    views.add(shift.imagine(:bit, :gus, reef.station).was_seen_by(:dot))
  }

  expect views.has(true) and views.has(false)
}

test "a new visitor that sees a bite leaves the line, and a local that sees it stays" {
  var shift = first_day()
  run(edit shift, 3)
  (shift.swimmers[1].errand, shift.swimmers[2].errand) = (:waiting(2), :waiting(2))
  run(edit shift, 3)
  _ = nip_one(edit shift, :slime)
  expect shift.chronicle.visits.map(it => (it.fish, it.ending)) == [(Fish.pia, Ending.put_off)]
  expect shift.opinion_of(:dot) == :shunning and clients(shift).has(:dot)
}

test "a visitor at the station doesn't leave over what it sees, and can be won back" {
  var shift = second_day(:pia, -4, hidden_berth)
  call_forward(edit shift, :pia)
  while clients(shift).has(:sunny) { shift.step() }
  expect trust_of(shift, :pia) == -5
  pick_clean(edit shift, :pia)
  run(edit shift, 75)
  expect trust_of(shift, :pia) == -2 and would_come_tomorrow(shift, :pia)
  expect story_at_dusk(shift, :sunny)
    == "Day 2 at the Coral Head: 0 of 5 parasites picked. Gave up waiting."
}

test "a visitor that has left in disgust is won back by a cleaning that it sees on its way out" {
  var shift = second_day(:pia, -4, open_berth)
  call_forward(edit shift, :pia)
  pick_clean(edit shift, :bertha)
  expect trust_of(shift, :pia) == -4 and not clients(shift).has(:pia)
  run(edit shift, 75)
  expect story_at_dusk(shift, :pia)
    == "Day 2 at the Coral Head: 0 of 4 parasites picked. Left in disgust."
  expect would_come_tomorrow(shift, :pia)
}

test "a visitor that still shuns the cleaner once it's out of the picture is gone for good" {
  var shift = second_day(:pia, -4, open_berth)
  call_forward(edit shift, :pia)
  while reef.is_in_view(shift.swimmers[index_of(shift, :pia)].eye()) { shift.step() }
  pick_clean(edit shift, :bertha)
  run(edit shift, 75)
  expect trust_of(shift, :pia) == -5
  expect schedule.arrivals(3, :coral_head, shift.chronicle.incidents)
    .all(arrival => arrival.fish != :pia)
}

// A visitor's 12 seconds at the station

test "a visitor has 12 seconds at the station, whatever its opinion and its time in the line" {
  (is_wary, delay) = each((false, 4), (false, 9), (true, 0))
  var shift = if is_wary { second_day(:pia, -3, hidden_berth) } else { first_day() }
  run(edit shift, delay)
  call_forward(edit shift, :pia)
  for _ in 1..11 * 60 { shift.step() }
  expect served_fish(shift) == :pia
  shift.step()
  expect served_fish(shift) == if is_wary { Fish.bertha } else { Fish.gus }
}

test "giving up at the station costs 2 with the visitor, and 1 with each fish that sees it" {
  var shift = first_day()
  run(edit shift, 4)
  call_forward(edit shift, :pia)
  run(edit shift, 11)
  expect [Fish.pia, :gus, :morag].map(fish => trust_of(shift, fish)) == [-2, -1, 0]
}

test "a pick starts the 12 seconds afresh, and the visit keeps it" {
  var shift = first_day()
  run(edit shift, 4)
  call_forward(edit shift, :pia)
  run(edit shift, 9)
  _ = nip_one(edit shift, :parasite)
  run(edit shift, 11)
  expect served_fish(shift) == :pia
  run(edit shift, 1)
  expect served_fish(shift) == :gus
  expect story_at_dusk(shift, :pia)
    == "Day 1 at the Coral Head: 1 of 5 parasites picked. Gave up waiting."
}

test "a nip that's on its way as a visitor gives up takes nothing" (food: Food) {
  var shift = first_day()
  run(edit shift, 4)
  call_forward(edit shift, :pia)
  for _ in 1..11 * 60 { shift.step() }
  click(edit shift, autopilot.places_of(shift, food)[0])
  expect shift.cues.any(cue => cue.event == :missed)
  expect shift.swimmers.all(swimmer => swimmer.skin.morsels.all(it => not it.is_eaten))
  expect story_at_dusk(shift, :pia)
    == "Day 1 at the Coral Head: 0 of 5 parasites picked. Gave up waiting."
}

test "a local that's ignored keeps the station until dusk" {
  var shift = first_day()
  for _ in 1..ticks_per_day / ticks_per_second {
    run(edit shift, 1)
    expect served_fish(shift) == :gus and shift.swimmers[0].patience_left() is none
  }

  expect story_at_dusk(shift, :gus)
    == "Day 1 at the Coral Head: 0 of 5 parasites picked. Station closed."
}

// The belly and the reserve

test "the day stops when the cleaner starves" {
  var shift = Shift(5, :coral_head, Chronicle(), Belly(), 7)
  run(edit shift, 75)
  expect shift.belly.is_empty() and shift.ticks == ticks_per_day * 70 / 125
}

test "a bite on a full belly tops up the reserve, and scores 10 all the same" {
  var shift = first_day()
  run(edit shift, 3)
  shift.belly = samples.fed(100, reserve: 15)
  slime = shift.swimmers[0].skin.morsels.find_where(it => it.food == :slime) else panic("no slime")
  shift.eat(0, slime, copy shift.wrasse.position)
  expect shift.belly == samples.fed(100, reserve: 20)
  run(edit shift, 75)
  expect Career(7).after(shift).food_eaten() == 10
}

test "a belly of 40 and a reserve of 20 last just as long as a belly of 60" {
  var shift = players.first_dusk(belly: samples.fed(40, reserve: 20)).open(2, :coral_head)
  while shift.seconds() < 30.0 { shift.step() }
  expect shift.belly == samples.fed(2, reserve: 20)
  for _ in 0..96 { shift.step() }
  expect shift.belly.percent() == 20 and shift.belly.reserve == 0
  run(edit shift, 45)
  expect shift.belly.is_empty() and shift.seconds().to_fixed(1) == "47.4"

  var lean = players.first_dusk(belly: samples.fed(60)).open(2, :coral_head)
  run(edit lean, 75)
  expect lean.ticks == shift.ticks
}

test "the reserve moves into the belly even at the day's last instant" {
  reserve = each(10, 0)
  var shift = players.first_dusk(belly: samples.fed(57, reserve: reserve)).open(2, :grotto)
  run(edit shift, 75)
  expect shift.ticks == ticks_per_day and shift.belly == samples.fed(reserve)
}

test "there's one cue when the reserve moves into the belly, and none if there's no reserve" {
  (reserve, times) = each((20, "31.6"), (0, ""))
  var shift = players.first_dusk(belly: samples.fed(40, reserve: reserve)).open(2, :coral_head)
  var cued = ""
  while not shift.is_over() {
    shift.step()
    for cue in shift.cues {
      if cue.age == 0 and cue.event == :refilled { cued.add(shift.seconds().to_fixed(1)) }
    }
  }

  expect cued == times
}
