// One day at the station, which moves on a tick at a time. It knows nothing about the page.
import random { Rng }
import ../rules/chronicle { Chronicle, Ending }
import ../rules/fish { Fish }
import ../rules/incident { Deed, Incident, Onlooker }
import ../rules/opinion { Opinion }
import ../rules/sight { Cover }
import ../rules/tide { Day, Tide, ticks_per_day, ticks_per_second }
import ./reef { Vector }
import ./schedule { Arrival }
import ./swimmer { Swimmer }

pub type Shift {
  pub readonly day: Day,
  pub readonly chronicle: Chronicle,
  pub readonly ticks: Int = 0,
  // These are in the order that they arrived, which is the order that they're served in.
  pub readonly swimmers: List<Swimmer> = [],
  expected: List<Arrival>,
  rng: Rng,
}

pub fn Shift.new(day: Day, take chronicle: Chronicle, seed: Int) -> Shift {
  expected = schedule.arrivals(day, chronicle.incidents)
  Shift { day, chronicle, expected, rng: random.stream(seed, day) }
}

pub fn Shift.tide(self) -> Tide { Tide.on(@day) }

pub fn Shift.seconds(self) -> F64 { F64(@ticks) / F64(ticks_per_second) }

pub fn Shift.is_over(self) -> Bool { @ticks >= ticks_per_day }

pub fn Shift.covers(self) -> List<Cover> { reef.covers(@tide(), @seconds()) }

pub fn Shift.opinion_of(self, fish: Fish) -> Opinion {
  opinion.opinion_of(fish, @chronicle.incidents)
}

// The position among the swimmers of the client who is at the station.
pub fn Shift.served(self) -> Size? { @swimmers.find_where(swimmer => swimmer.errand == :served) }

// Everyone who is in the picture is looking, whether they're waiting, leaving or passing by.
pub fn Shift.onlookers(self, client: Fish) -> List<Onlooker> {
  present = @swimmers.filter(swimmer => swimmer.fish != client and reef.is_in_view(swimmer.eye()))
  present.map(swimmer => Onlooker { fish: swimmer.fish, eye: reef.point_of(swimmer.eye()) })
}

pub fn Shift.tick(edit self) {
  if @is_over() { return }
  @admit_next()
  @serve_next()
  @ticks += 1

  (tide, seconds) = (@tide(), @seconds())
  for edit swimmer in @swimmers { swimmer.swim(tide, seconds) }
  @swimmers.retain(swimmer => not swimmer.has_gone())
  @let_impatient_go()
  if @is_over() { @close() }
}

// A client that finds every berth taken hangs back, out of sight, until one is free.
fn Shift.admit_next(edit self) {
  berths = List.filled_by(reef.berths.size, berth => Size(berth))
  free = berths.filter(berth => @swimmers.all(swimmer => swimmer.errand != :waiting(berth)))
  next = @expected.find_where(it => it.tick <= @ticks and (it.is_passing or not free.is_empty()))
  arrival = @expected.remove(next else return)
  if arrival.is_passing { return @swimmers.push(Swimmer.passer_by(arrival.fish)) }

  berth = free[@rng.below(free.size)]
  @swimmers.push(Swimmer.client(arrival.fish, @opinion_of(arrival.fish), @tide(), berth, edit @rng))
}

fn Shift.serve_next(edit self) {
  if @served() is not none { return }
  first = @swimmers.find_where(swimmer => swimmer.errand is :waiting(_)) else return
  @swimmers[first].errand = :served
}

fn Shift.let_impatient_go(edit self) {
  for index in 0..@swimmers.size {
    if not @swimmers[index].has_lost_patience() { continue }
    @record(:ignored, @swimmers[index].fish, @swimmers[index].pose.center)
    @end_visit(index, :gave_up)
  }
}

// Nobody blames the cleaner for the sunset, so these visits end with no incident.
fn Shift.close(edit self) {
  for index in 0..@swimmers.size {
    if @swimmers[index].is_client() { @end_visit(index, :dusk) }
  }
}

fn Shift.record(edit self, deed: Deed, client: Fish, place: Vector) {
  incident = Incident {
    day: @day,
    deed,
    client,
    place: reef.point_of(place),
    onlookers: @onlookers(client),
    covers: @covers(),
  }

  @chronicle.add_incident(incident)
}

fn Shift.end_visit(edit self, index: Size, ending: Ending) {
  @chronicle.add_visit(@swimmers[index].visit(@day, ending))
  @swimmers[index].errand = :leaving
}
