// The proofs that the passers-by don't disturb the order of the line.
part of schedule

// No two clients are due at the same tick, so there's only one order that a sort can leave them in.
proof fn sorting_keeps_the_line(planned: [Arrival], visits: [Arrival], passes: [Arrival]) {
  require is_permutation(planned, visits + passes) and is_in_time_order(planned)
  require visits.all(it => not it.is_passing) and passes.all(it => it.is_passing)
  require every i in 1..visits.size { visits[i - 1].tick < visits[i].tick }
  claim clients_among(planned) == visits.map(it => it.fish)

  filter_join(visits, passes, it => not it.is_passing)
  filter_none(passes, it => not it.is_passing)
  permutation_sorted(planned.filter(it => not it.is_passing), visits, (a, b) => a.tick < b.tick)
}

proof fn sorting_keeps_each_fish(planned: [Arrival], visits: [Arrival], passes: [Arrival]) {
  require is_permutation(planned, visits + passes)
  require visits.all(it => not it.is_passing) and passes.all(it => it.is_passing)
  claim every fish: Fish {
    as_client = visits.map(it => it.fish).count(it => it == fish)
    as_passer = passes.map(it => it.fish).count(it => it == fish)
    planned.count(it => it.is_visit_by(fish)) == as_client
      and planned.count(it => it.fish == fish and it.is_passing) == as_passer
      and planned.count(it => it.fish == fish) == as_client + as_passer
  }
}

// Taking out a passer-by leaves the line alone, and taking out the first client leaves its tail.
pub proof fn removing_leaves_the_rest(planned: [Arrival], at: Size) {
  require at < planned.size
  require planned[at].is_passing or planned[..at].all(it => it.is_passing)
  claim clients_among(planned)
    == (if planned[at].is_passing { [] } else { [planned[at].fish] })
      + clients_among(planned[..at] + planned[at + 1..])
}
