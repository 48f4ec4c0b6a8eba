// Follows a plan of traffic and repairs day by day, and finds how long each repair lasts.

part forecast_rules, booking_rules
part forecast_proofs, booking_proofs, replay_proofs, clearance_proofs

import ./limits {
  Inspection, Limit, Restriction, are_needed, differ_only_in_clearances, needs_are_unique,
  find_restrictions, is_unrestricted, number_restricted,
}
import ./shift { StandingOrder, due_sleepers, is_right_shift, shifts_ignore_clearances }
import ./survey { Sleeper, Stretch, has_only_sunk, have_only_sunk }
import ./tamper { OffTrack, Repair }
import ./track { Track }
import ./wheels { Train }

// A week's trains are spread over its days as evenly as they can be.
pub data Service { train: Train, per_week: Size }

// The first day is number 0. A machine works before that day's trains.
pub data Visit { day: Size, repair: Repair }

pub data Plan {
  days: Size,
  services: List<Service>,
  // These may be in any order. Those on the same day are made in the order given.
  visits: List<Visit>,
  limits: List<Limit>,
  // The days from one report to the next. There's always one at the end, and with 0 no other.
  report_every: Size = 0,
  // Its shifts come after a day's dated visits, and before the trains.
  order: StandingOrder? = none,
}

// Why the count of a repair's days stopped.
pub type Ending =
  // The plan ended before the visit.
  | not_made
  // The stretch still needed a restriction when the day's machines left.
  | ineffective
  // The stretch came to need a restriction.
  | restricted
  // Visits on later days had, between them, repacked at least half of its sleepers off a bridge.
  | reworked
  // The plan ended, and the repair was still good.
  | holding

// `days` counts the whole days of traffic after which the stretch needed no restriction.
pub data Life { days: Size, ending: Ending }

const unmade = Life { days: 0, ending: :not_made }

// The track after that many days of the plan.
pub data Report { days: Size, profile: List<Sleeper>, restrictions: List<Restriction> }

// A visit that the standing order booked.
pub data Booking { visit: Visit, life: Life }

pub data Forecast {
  // There's one for each of the plan's visits, in the same order.
  lives: List<Life>,
  reports: List<Report>,
  // For each day, how many sleepers need a restriction after its trains.
  counts: List<Size>,
  // These are in the order that they were made.
  booked: List<Booking>,
}

// The track left the range that can be simulated. A plan of `day` days would end just before that.
pub data Collapse { day: Size, sleeper: Size }

pub type Problem = off_track(OffTrack) | gave_way(Collapse)

// Stands for the last visit to a sleeper that has had none. It's earlier than any day.
const unvisited = -1

// Works out what a plan would do to the track, which is itself left as it is.
export fn forecast(start: Track, plan: Plan) -> Forecast fails Problem {
  // The booked visits are just those that the order's shifts call for, in the order made.
  claim if succeeds { plan.with_booked(result.booked) returns _ }
  claim if succeeds {
    is_booked_up(plan.with_booked(result.booked), start, plan, plan.days)
  }

  // The dated visits' lives keep their places. The claims below cover those and the booked ones.
  claim if succeeds { result.lives.size == plan.visits.size }

  // A repair is never said to last to a day when it needs a restriction, reported or not.
  claim if succeeds {
    last_as_said(result.all_lives(), start, plan.with_booked(result.booked))
  }

  // No life is cut short: each ends on the day, and for the reason, that it gives.
  claim if succeeds {
    are_explained(result.all_lives(), start, plan.with_booked(result.booked), plan.days)
  }

  // Reports come on just the days that were asked for, and show the track as it was then.
  claim if succeeds { are_as_asked(result.reports, plan, 0, plan.days) }
  claim if succeeds {
    show_the_track(result.reports, start, plan.with_booked(result.booked))
  }

  // Each report's restrictions are those that the whole table requires of its own profile.
  claim if succeeds {
    every one in result.reports { are_needed(one.restrictions, one.profile, plan.limits) }
  }

  // Each day has a count, of the sleepers that need a restriction after its trains.
  claim if succeeds {
    are_counts(result.counts, start, plan.with_booked(result.booked), plan.days)
  }

  // A bridge never moves, and nothing rises except by a visit and within its lift limit.
  claim if succeeds {
    follow_on(start.sleepers, result.reports, plan.with_booked(result.booked).visits)
  }

  // A plan is refused only for a visit that's off the track, or when the track gives way.
  claim (fails :off_track(_)) == not are_on_track(plan.visits, start.sleepers.size)
  claim if fails :gave_way(collapse) {
    any so_far: Plan {
      is_booked_up(so_far, start, plan, collapse.day + 1)
        and gives_way_on(collapse.day, start, so_far)
    }
  }

  for visit in plan.visits {
    visit.repair.check_fits(start.sleepers.size) catch e { fail :off_track(e) }
  }

  var track = copy start, reports = List<Report>(), counts = List<Size>()
  var lives = List.filled(plan.visits.size, unmade)

  // Once a visit is booked it's like any other, so it's added to these after the plan's own.
  var dated = Plan { ..plan, order: none }

  // The last day when a machine came over each sleeper.
  var last_visited = List.filled(start.sleepers.size, unvisited)
  var inspection = Inspection([], plan.limits)
  for day in 0..plan.days {
    invariant is_booked_up(dated, start, plan, day)
    invariant track_after(start, dated, day) is some(now) and identical(now, track)
    invariant are_lives_so_far(lives, start, dated, day, track.sleepers)
    invariant none_is_reworked(lives, start.sleepers, dated.visits, day - 1)
    invariant are_last_visits(last_visited, dated.visits, day)
    invariant last_visited.size == start.sleepers.size
    invariant are_counts(counts, start, dated, day)
    invariant inspection.limits == plan.limits

    // The reports so far keep every claim above, and the next could follow from each of them.
    invariant are_reports_so_far(reports, start, dated, day)
    invariant lead_to(start.sleepers, reports, track.sleepers, dated.visits, day)

    spec dawn = track
    spec before = dated
    spec lives_before = lives
    has_visits = send_machines(plan, day, edit track, edit last_visited, edit dated.visits)
    lives.grow_to(dated.visits.size, unmade)
    proof booking_keeps_tracks(start, before, dated, day)
    proof booking_keeps_lives(lives_before, lives, start, before, dated, day, dawn.sleepers)
    proof booking_keeps_reports(reports, counts, start, before, dated, day, dawn.sleepers)
    proof book_a_day_further(start, plan, before, dated, day)
    proof compare_rework(start.sleepers, track.sleepers, dated.visits, day)
    if has_visits {
      inspection.update(track.sleepers)
      judge_morning(dated, day, inspection, last_visited, edit lives)
    }

    prove none_is_reworked(lives, start.sleepers, dated.visits, day)
    prove every i, visit in dated.visits {
      if lives[i].ending is :holding { is_good_morning(start, dated, visit.repair.stretch, day) }
    }

    run_trains(plan.services, day, edit track) catch e {
      prove gives_way_on(day, start, dated)
      fail :gave_way(Collapse { day, sleeper: e.sleeper })
    }

    prove track_after(start, dated, day + 1) is some(same) and identical(same, track)
    proof lead_a_day_further(
      start.sleepers, reports, dawn.sleepers, track.sleepers, dated.visits, day,
    )

    inspection.update(track.sleepers)
    judge_evening(dated, inspection, edit lives)
    counts.push(inspection.count)
    if plan.reports_after(day + 1) { reports.push(report(day + 1, track.sleepers, plan.limits)) }
  }

  if plan.days == 0 { reports.push(report(0, track.sleepers, plan.limits)) }
  own = plan.visits.size
  booked = List.filled_by(lives.size - own, i => Booking {
    visit: dated.visits[own + i],
    life: lives[own + i],
  })

  found = Forecast { lives: lives[..own], reports, counts, booked }
  prove found.all_lives() == lives
  prove plan.visits + found.booked.map(one => one.visit) == dated.visits
  found
}

fn Plan.reports_after(self, days: Size) -> Bool {
  days == @days or (@report_every > 0 and days % @report_every == 0)
}

fn report(days: Size, profile: [Sleeper], limits: [Limit]) -> Report {
  Report { days, profile, restrictions: find_restrictions(profile, limits) }
}

// Makes a day's dated visits and then its shift's, which it adds to `visits`. Returns whether any
// machine came.
fn send_machines(
  plan: Plan,
  day: Size,
  edit track: Track,
  edit last_visited: [Int],
  edit visits: List<Visit>,
) -> Bool {
  proved require adds_days(plan.visits, visits, 0, day)
  proved require last_visited.size == track.sleepers.size,
    are_last_visits(last_visited, visits, day)
  claim adds_days(old visits, visits, day, day + 1)
  claim is_booked_on(day, old track, plan, visits)
  claim after_visits(old track, visits, day) is some(same) and identical(same, track)
  claim could_follow(old track.sleepers, track.sleepers, visits, day, day + 1)
  claim are_last_visits(last_visited, visits, day + 1)
  claim result == any visit in visits { visit.day == day }

  make_visits(plan.visits, day, edit track)
  mark_visits(plan.visits, day, edit last_visited)
  proof other_days_change_nothing(old track, plan.visits, visits, 0, day, day)
  proof other_days_lift_nothing(plan.visits, visits, 0, day, day, day + 1)
  prove are_last_visits(last_visited, visits, day + 1)
  prove visits[plan.visits.size..].filter(visit => visit.day == day).is_empty()

  has_dated = plan.visits.any(visit => visit.day == day)
  order = plan.order else return has_dated
  if not order.has_shift_on(day) { return has_dated }

  spec seen = track
  shift = book_shift(order, day, track.sleepers, plan.limits, last_visited)
  prove resting_by_marks(last_visited, order.rest, day)
    == resting_on(day, order.rest, seen.sleepers.size, plan.visits, visits + shift)
  make_visits(shift, day, edit track)
  mark_visits(shift, day, edit last_visited)
  proof visits_go_in_turn(old track, visits, shift, day)
  visits.extend(shift)
  prove visits[plan.visits.size..] == (old visits)[plan.visits.size..] + shift
  prove shift.filter(visit => visit.day == day) == shift
  has_dated or not shift.is_empty()
}

// Returns the visits that a day's shift books, in the order that they're to be made.
fn book_shift(
  order: StandingOrder,
  day: Size,
  sleepers: [Sleeper],
  limits: [Limit],
  last_visited: [Int],
) -> List<Visit> {
  claim every visit in result { visit.day == day }
  claim is_shift(result, order, sleepers, limits, resting_by_marks(last_visited, order.rest, day))

  resting = last_visited.map(last => last != unvisited and day - last <= order.rest)
  prove resting == resting_by_marks(last_visited, order.rest, day)
  order.book(sleepers, limits, resting).map(stretch => Visit {
    day,
    repair: Repair { stretch, lift_limit: order.lift_limit, chord: order.chord },
  })
}

fn make_visits(visits: [Visit], day: Size, edit track: Track) {
  claim could_follow(old track.sleepers, track.sleepers, visits, day, day + 1)
  claim if every visit in visits { visit.day != day } { identical(track, old track) }
  claim after_visits(old track, visits, day) is some(same) and identical(same, track)

  for i, visit in visits {
    invariant could_follow(old track.sleepers, track.sleepers, visits[..i], day, day + 1)
    invariant after_visits(old track, visits[..i], day) is some(now) and identical(now, track)

    if visit.day == day {
      track.repair(visit.repair) catch _ {
        panic("the plan was checked, and a shift keeps to the track")
      }
    }
  }
}

fn Service.trains_on(self, day: Size) -> Size {
  weekday = day % 7
  (weekday + 1) * @per_week / 7 - weekday * @per_week / 7
}

fn run_trains(services: [Service], day: Size, edit track: Track) {
  claim have_only_sunk(old track.sleepers, track.sleepers)

  for service in services { track.run(service.train, service.trains_on(day)) }
}

// Notes the day at each sleeper that one of its visits covers.
fn mark_visits(visits: [Visit], day: Size, edit last_visited: [Int]) {
  claim marks_day(old last_visited, last_visited, visits, day)

  for visit in visits {
    if visit.day == day {
      last_visited[visit.repair.stretch.start..visit.repair.stretch.end].fill(day)
    }
  }
}

// Whether later days' machines have repacked at least half of a visit's stone, if it has any.
fn Visit.is_half_redone(self, sleepers: [Sleeper], last_visited: [Int]) -> Bool {
  claim result == is_half_marked(sleepers, last_visited, self)

  var stone = 0, redone = 0
  for at in @repair.stretch.start..@repair.stretch.end {
    invariant redone == range_list(@repair.stretch.start, at)
      .count(k => is_marked(sleepers, last_visited, k, @day))

    if sleepers[at].is_on_bridge { continue }
    stone += 1
    if last_visited[at] > @day { redone += 1 }
  }

  stone > 0 and 2 * redone >= stone
}

// Starts the lives of the day's repairs, and ends those that they've redone or disturbed.
fn judge_morning(
  plan: Plan,
  day: Size,
  inspection: Inspection,
  last_visited: [Int],
  edit lives: [Life],
) {
  spec sleepers = inspection.sleepers

  require lives.size == plan.visits.size
  proved require inspection.limits == plan.limits
  proved require last_visited.size == sleepers.size,
    are_last_visits(last_visited, plan.visits, day + 1)
  proved require none_is_reworked(lives, sleepers, plan.visits, day - 1)
  claim every k, one in plan.visits {
    is_judged((old lives)[k], lives[k], one, plan, day, sleepers)
  }

  for i, visit in plan.visits {
    stretch = visit.repair.stretch
    if visit.day == day {
      has_worked = inspection.is_clear(stretch)
      lives[i] = Life { days: 0, ending: if has_worked { :holding } else { :ineffective } }
    } else if lives[i].ending is :holding {
      // Counting is slow, and only a visit to the stretch can change the answer.
      is_visited = last_visited[stretch.start..stretch.end].has(day)
      proof marks_show_rework(sleepers, last_visited, plan.visits, visit, day)
      proof rework_takes_work(sleepers, plan.visits, visit, day)
      if is_visited and visit.is_half_redone(inspection.sleepers, last_visited) {
        lives[i].ending = :reworked
      } else if not inspection.is_clear(stretch) {
        lives[i].ending = :restricted
      }
    }
  }
}

// Adds a day to the life of each repair that's still good, and ends the others.
fn judge_evening(plan: Plan, inspection: Inspection, edit lives: [Life]) {
  spec sleepers = inspection.sleepers

  require lives.size == plan.visits.size
  proved require inspection.limits == plan.limits
  claim every k, one in plan.visits {
    is_aged((old lives)[k], lives[k], is_unrestricted(sleepers, plan.limits, one.repair.stretch))
  }

  for i, visit in plan.visits {
    if lives[i].ending is not :holding { continue }
    if inspection.is_clear(visit.repair.stretch) {
      lives[i].days += 1
    } else {
      lives[i].ending = :restricted
    }
  }
}
