// Follows a plan of traffic and repairs day by day, and finds how long each repair lasts.

import ./limits { Limit, Restriction, find_restrictions, is_clear }
import ./survey { Sleeper }
import ./tamper { OffTrack, Repair }
import ./track { Track }
import ./wheels { Train }

// A week's trains are spread over its days as evenly as they can be.
pub data Service { train: Train, per_week: Size }

// The first day is number 0. A machine works before that day's trains.
pub data Visit { day: Size, repair: Repair }

pub data Plan {
  days: Size,
  services: List<Service>,
  // These may be in any order. Those on the same day are made in the order given.
  visits: List<Visit>,
  limits: List<Limit>,
  // The days from one report to the next. There's always one at the end, and with 0 no other.
  report_every: Size = 0,
}

// Why the count of a repair's days stopped.
pub type Ending =
  // The plan ended before the visit.
  | not_made
  // The stretch still needed a restriction when the day's machines left.
  | ineffective
  // The stretch came to need a restriction.
  | restricted
  // A visit on a later day worked on some of the stretch.
  | reworked
  // The plan ended, and the repair was still good.
  | holding

// `days` counts the whole days of traffic after which the stretch needed no restriction.
pub data Life { days: Size, ending: Ending }

// The track after that many days of the plan.
pub data Report { days: Size, profile: List<Sleeper>, restrictions: List<Restriction> }

// There's a life for each of the plan's visits, in the same order.
pub data Forecast { lives: List<Life>, reports: List<Report> }

// The track left the range that can be simulated. A plan of `day` days would end just before that.
pub data Collapse { day: Size, sleeper: Size }

pub type Problem = off_track(OffTrack) | gave_way(Collapse)

// Works out what a plan would do to the track, which is itself left as it is.
export fn forecast(start: Track, plan: Plan) -> Forecast fails Problem {
  for visit in plan.visits {
    visit.repair.check_fits(start.sleepers.size) catch e { fail :off_track(e) }
  }

  var track = copy start, reports = List<Report>()
  var lives = List.filled(plan.visits.size, Life { days: 0, ending: :not_made })
  for day in 0..plan.days {
    if day > 0 and plan.report_every > 0 and day % plan.report_every == 0 {
      reports.push(report(day, track.sleepers, plan.limits))
    }

    if plan.visits.any(visit => visit.day == day) {
      make_visits(plan.visits, day, edit track)
      judge_morning(plan, day, track.sleepers, edit lives)
    }

    run_trains(plan.services, day, edit track) catch e {
      fail :gave_way(Collapse { day, sleeper: e.sleeper })
    }

    judge_evening(plan, track.sleepers, edit lives)
  }

  reports.push(report(plan.days, track.sleepers, plan.limits))
  Forecast { lives, reports }
}

fn report(days: Size, profile: [Sleeper], limits: [Limit]) -> Report {
  Report { days, profile, restrictions: find_restrictions(profile, limits) }
}

fn make_visits(visits: [Visit], day: Size, edit track: Track) {
  for visit in visits {
    if visit.day == day {
      track.repair(visit.repair) catch _ { panic("the plan was checked") }
    }
  }
}

fn Service.trains_on(self, day: Size) -> Size {
  weekday = day % 7
  (weekday + 1) * @per_week / 7 - weekday * @per_week / 7
}

fn run_trains(services: [Service], day: Size, edit track: Track) {
  for service in services { track.run(service.train, service.trains_on(day)) }
}

// Starts the lives of the day's repairs, and ends those that they've disturbed.
fn judge_morning(plan: Plan, day: Size, sleepers: [Sleeper], edit lives: [Life]) {
  require lives.size == plan.visits.size

  made = plan.visits.filter(visit => visit.day == day)
  for i, visit in plan.visits {
    stretch = visit.repair.stretch
    if visit.day == day {
      has_worked = is_clear(sleepers, plan.limits, stretch)
      lives[i] = Life { days: 0, ending: if has_worked { :holding } else { :ineffective } }
    } else if lives[i].ending is :holding {
      if made.any(other => other.repair.stretch.overlaps(stretch)) {
        lives[i].ending = :reworked
      } else if not is_clear(sleepers, plan.limits, stretch) {
        lives[i].ending = :restricted
      }
    }
  }
}

// Adds a day to the life of each repair that's still good, and ends the others.
fn judge_evening(plan: Plan, sleepers: [Sleeper], edit lives: [Life]) {
  require lives.size == plan.visits.size

  for i, visit in plan.visits {
    if lives[i].ending is not :holding { continue }
    if is_clear(sleepers, plan.limits, visit.repair.stretch) {
      lives[i].days += 1
    } else {
      lives[i].ending = :restricted
    }
  }
}
