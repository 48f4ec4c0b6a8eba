// What a forecast's claims mean, and the lemmas that prove them. None of this is ever run.

part of forecast

// Whether a visit works on a sleeper on one of the days from `from` up to, but not including, `to`.
spec fn Visit.works_on(self, at: Int, from: Int, to: Int) -> Bool {
  from <= @day < to and @repair.stretch.start <= at < @repair.stretch.end
}

// The lift limits of all the visits that work on a sleeper in those days, added up.
spec fn allowed_lift(visits: [Visit], at: Int, from: Int, to: Int) -> Int {
  visits.sum(visit => if visit.works_on(at, from, to) { visit.repair.lift_limit } else { 0 })
}

// Whether traffic and those days' visits could have made `before` into `after`. The ground is as it
// was, the rail has risen by no more than the visits allow, and where none came it has only sunk.
// A bridge counts as a place where none came.
spec fn could_follow(
  before: [Sleeper],
  after: [Sleeper],
  visits: [Visit],
  from: Int,
  to: Int,
) -> Bool {
  after.size == before.size and every at in 0..before.size {
    after[at].is_on_bridge == before[at].is_on_bridge
      and after[at].stiffness == before[at].stiffness
      and after[at].height <= before[at].height + allowed_lift(visits, at, from, to)
      and if before[at].is_on_bridge or every visit in visits { not visit.works_on(at, from, to) } {
        has_only_sunk(before[at], after[at])
      }
  }
}

// Whether each report could follow from the starting profile, and from every report before it.
spec fn follow_on(start: [Sleeper], reports: [Report], visits: [Visit]) -> Bool {
  every j, later in reports {
    could_follow(start, later.profile, visits, 0, later.days) and every i in 0..j {
      could_follow(reports[i].profile, later.profile, visits, reports[i].days, later.days)
    }
  }
}

proof fn lifts_add_up(visits: [Visit], at: Int, from: Int, day: Int) {
  require from <= day
  claim allowed_lift(visits, at, from, day + 1)
    == allowed_lift(visits, at, from, day) + allowed_lift(visits, at, day, day + 1)
}

proof fn follows_a_day_more(
  first: [Sleeper],
  dawn: [Sleeper],
  dusk: [Sleeper],
  visits: [Visit],
  from: Int,
  day: Int,
) {
  require from <= day, could_follow(first, dawn, visits, from, day)
  require could_follow(dawn, dusk, visits, day, day + 1)
  claim could_follow(first, dusk, visits, from, day + 1)

  prove every at in 0..first.size {
    dusk[at].height <= first[at].height + allowed_lift(visits, at, from, day + 1)
  } by {
    lifts_add_up(visits, at, from, day)
  }
}
