// What a forecast's claims mean, apart from those about its standing order. The library never runs
// any of this.

part of forecast

// Whether a visit works on a sleeper on one of the days from `from` up to, but not including, `to`.
spec fn Visit.works_on(self, at: Int, from: Int, to: Int) -> Bool {
  from <= @day < to and @repair.stretch.start <= at < @repair.stretch.end
}

// The lift limits of all the visits that work on a sleeper in those days, added up.
spec fn allowed_lift(visits: [Visit], at: Int, from: Int, to: Int) -> Int {
  visits.sum(visit => if visit.works_on(at, from, to) { visit.repair.lift_limit } else { 0 })
}

// Whether traffic and those days' visits could have made `before` into `after`. The ground is as it
// was, the rail has risen by no more than the visits allow, and where none came it has only sunk.
// A bridge counts as a place where none came.
spec fn could_follow(
  before: [Sleeper],
  after: [Sleeper],
  visits: [Visit],
  from: Int,
  to: Int,
) -> Bool {
  after.size == before.size and every at in 0..before.size {
    after[at].is_on_bridge == before[at].is_on_bridge
      and after[at].stiffness == before[at].stiffness
      and after[at].height <= before[at].height + allowed_lift(visits, at, from, to)
      and if before[at].is_on_bridge or every visit in visits { not visit.works_on(at, from, to) } {
        has_only_sunk(before[at], after[at])
      }
  }
}

// Whether each report could follow from the starting profile, and from every report before it.
spec fn follow_on(start: [Sleeper], reports: [Report], visits: [Visit]) -> Bool {
  every j, later in reports {
    could_follow(start, later.profile, visits, 0, later.days) and every i in 0..j {
      could_follow(reports[i].profile, later.profile, visits, reports[i].days, later.days)
    }
  }
}

// A claim can't edit a track, so these two work on a copy.
fn after_repair(track: Track, repair: Repair) -> Track? {
  var next = copy track
  next.repair(repair) catch _ { return none }
  next
}

fn after_trains(track: Track, services: [Service], day: Size) -> Track? {
  var next = copy track
  run_trains(services, day, edit next) catch _ { return none }
  next
}

// The track once a day's visits have been made, in the order given.
spec fn after_visits(track: Track, visits: [Visit], day: Int) -> Track? {
  last = visits.last() else return track
  before = try after_visits(track, visits[..visits.size - 1], day)
  if last.day == day { after_repair(before, last.repair) } else { before }
}

// The track after that many whole days of the plan's dated visits and trains, whether or not it's
// reported.
spec fn track_after(start: Track, plan: Plan, days: Size) -> Track? {
  if days == 0 { return start }

  morning = try after_visits(try track_after(start, plan, days - 1), plan.visits, days - 1)
  after_trains(morning, plan.services, days - 1)
}

// Whether a stretch needs no restriction when a day's machines have left.
spec fn is_good_morning(start: Track, plan: Plan, stretch: Stretch, day: Size) -> Bool {
  track_after(start, plan, day) is some(dawn)
    and after_visits(dawn, plan.visits, day) is some(morning)
    and is_unrestricted(morning.sleepers, plan.limits, stretch)
}

// Whether it needs none after that many whole days.
spec fn is_good_after(start: Track, plan: Plan, stretch: Stretch, days: Size) -> Bool {
  track_after(start, plan, days) is some(evening)
    and is_unrestricted(evening.sleepers, plan.limits, stretch)
}

// Whether each repair's stretch needs no restriction on any day of its life, either before that
// day's trains or after them.
spec fn last_as_said(lives: [Life], start: Track, plan: Plan) -> Bool {
  lives.size == plan.visits.size and every i, visit in plan.visits {
    every day in visit.day..visit.day + lives[i].days {
      day < plan.days
        and is_good_morning(start, plan, visit.repair.stretch, day)
        and is_good_after(start, plan, visit.repair.stretch, day + 1)
    }
  }
}

// A machine only passes over a bridge, which has no stone.
spec fn is_on_stone(sleepers: [Sleeper], at: Int) -> Bool {
  0 <= at < sleepers.size and not sleepers[at].is_on_bridge
}

// Whether a visit repacks a sleeper on one of the days from `from` up to, but not including, `to`.
spec fn is_repacked(sleepers: [Sleeper], visits: [Visit], at: Int, from: Int, to: Int) -> Bool {
  is_on_stone(sleepers, at) and any visit in visits { visit.works_on(at, from, to) }
}

// Whether a repair has stone, and the visits after its own day have repacked at least half of that
// by the time that `day`'s machines have left.
spec fn is_reworked(sleepers: [Sleeper], visits: [Visit], made: Visit, day: Int) -> Bool {
  own = range_list(made.repair.stretch.start, made.repair.stretch.end)
  stone = own.count(at => is_on_stone(sleepers, at))
  stone > 0
    and 2 * own.count(at => is_repacked(sleepers, visits, at, made.day + 1, day + 1)) >= stone
}

// Whether a life's ending is what happened when it ended, once the plan has run for `days` days.
spec fn is_explained(life: Life, visit: Visit, start: Track, plan: Plan, days: Int) -> Bool {
  stretch = visit.repair.stretch
  end = visit.day + life.days
  (every day in visit.day + 1..end { not is_reworked(start.sleepers, plan.visits, visit, day) })
    and match life.ending {
      :not_made => life.days == 0 and visit.day >= days
      :holding => life.days > 0 and end == days
      :ineffective =>
        life.days == 0 and end < days and not is_good_morning(start, plan, stretch, end)
      :reworked =>
        life.days > 0 and end < days and is_reworked(start.sleepers, plan.visits, visit, end)
      :restricted => end < days
        and if life.days == 0 {
          is_good_morning(start, plan, stretch, end)
            and not is_good_after(start, plan, stretch, end + 1)
        } else {
          not is_reworked(start.sleepers, plan.visits, visit, end)
            and not (is_good_morning(start, plan, stretch, end)
              and is_good_after(start, plan, stretch, end + 1))
        }
    }
}

spec fn are_explained(lives: [Life], start: Track, plan: Plan, days: Int) -> Bool {
  lives.size == plan.visits.size
    and every i, visit in plan.visits { is_explained(lives[i], visit, start, plan, days) }
}

spec fn is_report_due(plan: Plan, days: Int) -> Bool {
  days == plan.days
    or (0 < days < plan.days and plan.report_every > 0 and days % plan.report_every == 0)
}

// Whether there's one report, in order, for each day from `first` to `last` that's due one.
spec fn are_as_asked(reports: [Report], plan: Plan, first: Int, last: Int) -> Bool {
  (every i in 1..reports.size { reports[i - 1].days < reports[i].days })
    and (every one in reports { is_report_due(plan, one.days) })
    and every days in first..last + 1 {
      if is_report_due(plan, days) {
        any one in reports { one.days == days }
      }
    }
}

// Whether each report shows the track as it is after that report's days.
spec fn show_the_track(reports: [Report], start: Track, plan: Plan) -> Bool {
  every one in reports {
    track_after(start, plan, one.days) is some(then) and then.sleepers == one.profile
  }
}

// Whether there's a count for each of the first `days` days, of the track after that day's trains.
spec fn are_counts(counts: [Size], start: Track, plan: Plan, days: Int) -> Bool {
  counts.size == days and every day, count in counts {
    track_after(start, plan, day + 1) is some(evening)
      and count == number_restricted(evening.sleepers, plan.limits)
  }
}

spec fn are_on_track(visits: [Visit], track_size: Int) -> Bool {
  every visit in visits {
    visit.repair.stretch.start <= visit.repair.stretch.end <= track_size
  }
}

// Whether the plan can be followed up to a day's trains, and they can't all be run.
spec fn gives_way_on(day: Size, start: Track, plan: Plan) -> Bool {
  day < plan.days
    and track_after(start, plan, day) is some(dawn)
    and after_visits(dawn, plan.visits, day) is some(morning)
    and after_trains(morning, plan.services, day) is none
}

// The plan with the booked visits added after its own, and its order taken away.
fn Plan.with_booked(self, booked: [Booking]) -> Plan {
  Plan { ..self, visits: @visits + booked.map(one => one.visit), order: none }
}

spec fn Forecast.all_lives(self) -> [Life] { @lives + @booked.map(one => one.life) }

// Whether two plans differ only in their tables' clearances.
spec fn is_same_but_for_clearances(plan: Plan, other: Plan) -> Bool {
  differ_only_in_clearances(plan.limits, other.limits)
    and other == Plan { ..plan, limits: other.limits }
}
