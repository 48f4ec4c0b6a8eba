// Follows a plan of traffic and repairs day by day, and finds how long each repair lasts.

part day
part forecast_rules, booking_rules, day_rules
part day_proofs, booking_proofs, replay_proofs, clearance_proofs

import ./limits {
  Inspection, Limit, Restriction, are_needed, differ_only_in_clearances, needs_are_unique,
  find_restrictions, is_unrestricted, number_restricted,
}
import ./shift { StandingOrder, due_sleepers, is_right_shift, shifts_ignore_clearances }
import ./survey { Sleeper, Stretch, has_only_sunk, have_only_sunk }
import ./tamper { OffTrack, Repair }
import ./track { Track }
import ./wheels { Train }

// A week's trains are spread over its days as evenly as they can be.
pub data Service { train: Train, per_week: Size }

// The first day is number 0. A machine works before that day's trains.
pub data Visit { day: Size, repair: Repair }

pub data Plan {
  days: Size,
  services: List<Service>,
  // These may be in any order. Those on the same day are made in the order given.
  visits: List<Visit>,
  limits: List<Limit>,
  // The days from one report to the next. There's always one at the end, and with 0 no other.
  report_every: Size = 0,
  // Its shifts come after a day's dated visits, and before the trains.
  order: StandingOrder? = none,
}

// Why the count of a repair's days stopped.
pub type Ending =
  // The plan ended before the visit.
  | not_made
  // The stretch still needed a restriction when the day's machines left.
  | ineffective
  // The stretch came to need a restriction.
  | restricted
  // Visits on later days had, between them, repacked at least half of its sleepers off a bridge.
  | reworked
  // The plan ended, and the repair was still good.
  | holding

// `days` counts the whole days of traffic after which the stretch needed no restriction.
pub data Life { days: Size, ending: Ending }

// The track after that many days of the plan.
pub data Report { days: Size, profile: List<Sleeper>, restrictions: List<Restriction> }

// A visit that the standing order booked.
pub data Booking { visit: Visit, life: Life }

pub data Forecast {
  // There's one for each of the plan's visits, in the same order.
  lives: List<Life>,
  reports: List<Report>,
  // For each day, how many sleepers need a restriction after its trains.
  counts: List<Size>,
  // These are in the order that they were made.
  booked: List<Booking>,
}

// The track left the range that can be simulated. A plan of `day` days would end just before that.
pub data Collapse { day: Size, sleeper: Size }

pub type Problem = off_track(OffTrack) | gave_way(Collapse)

// Works out what a plan would do to the track, which is itself left as it is.
export fn forecast(start: Track, plan: Plan) -> Forecast fails Problem {
  // The booked visits are just those that the order's shifts call for, in the order made.
  claim if succeeds { plan.with_booked(result.booked) returns _ }
  claim if succeeds {
    is_booked_up(plan.with_booked(result.booked), start, plan, plan.days)
  }

  // The dated visits' lives keep their places. The claims below cover those and the booked ones.
  claim if succeeds { result.lives.size == plan.visits.size }

  // A repair is never said to last to a day when it needs a restriction, reported or not.
  claim if succeeds {
    last_as_said(result.all_lives(), start, plan.with_booked(result.booked))
  }

  // No life is cut short: each ends on the day, and for the reason, that it gives.
  claim if succeeds {
    are_explained(result.all_lives(), start, plan.with_booked(result.booked), plan.days)
  }

  // Reports come on just the days that were asked for, and show the track as it was then.
  claim if succeeds { are_as_asked(result.reports, plan, 0, plan.days) }
  claim if succeeds {
    show_the_track(result.reports, start, plan.with_booked(result.booked))
  }

  // Each report's restrictions are those that the whole table requires of its own profile.
  claim if succeeds {
    every one in result.reports { are_needed(one.restrictions, one.profile, plan.limits) }
  }

  // Each day has a count, of the sleepers that need a restriction after its trains.
  claim if succeeds {
    are_counts(result.counts, start, plan.with_booked(result.booked), plan.days)
  }

  // A bridge never moves, and nothing rises except by a visit and within its lift limit.
  claim if succeeds {
    follow_on(start.sleepers, result.reports, plan.with_booked(result.booked).visits)
  }

  // A plan is refused only for a visit that's off the track, or when the track gives way.
  claim (fails :off_track(_)) == not are_on_track(plan.visits, start.sleepers.size)
  claim if fails :gave_way(collapse) {
    any so_far: Plan {
      is_booked_up(so_far, start, plan, collapse.day + 1)
        and gives_way_on(collapse.day, start, so_far)
    }
  }

  for visit in plan.visits {
    visit.repair.check_fits(start.sleepers.size) catch e { fail :off_track(e) }
  }

  var progress = Progress(start, plan)
  for day in 0..plan.days {
    // Each step leads from one stage of the day to the next, and the last leads to the next dawn.
    invariant progress.is_at_dawn(day)

    progress.make_dated_visits(day)
    progress.work_shift(day)
    progress.judge_morning(day)
    progress.run_traffic(day)
    progress.judge_evening(day)
    progress.record(day)
  }

  progress.finish()
}

fn Plan.reports_after(self, days: Size) -> Bool {
  days == @days or (@report_every > 0 and days % @report_every == 0)
}

fn report(days: Size, profile: [Sleeper], limits: [Limit]) -> Report {
  Report { days, profile, restrictions: find_restrictions(profile, limits) }
}

fn Service.trains_on(self, day: Size) -> Size {
  weekday = day % 7
  (weekday + 1) * @per_week / 7 - weekday * @per_week / 7
}

fn run_trains(services: [Service], day: Size, edit track: Track) {
  claim have_only_sunk(old track.sleepers, track.sleepers)

  for service in services { track.run(service.train, service.trains_on(day)) }
}
