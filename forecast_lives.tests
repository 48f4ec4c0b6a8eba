// How long a repair lasts, and why its life ends.

import random
import ./design { Design }
import ./forecast { Ending, Life, Plan, Report, Visit, forecast }
import ./limits { Limit, find_restrictions }
import ./plans {
  any_plan, dated_lives, forecast_on, freight_plan, mixed_plan, quiet_plan, smooth_dip, soft_spot,
  visit,
}
import ./samples { express, freight, level_track, sleepers_at }
import ./survey { Sleeper }
import ./track { Track }

test "a repair lasts until the day when running the trains by hand finds a restriction" {
  plan = mixed_plan(1_500, [visit(0, 10, 50)])
  var track = Track(Design {}, smooth_dip()), days = 0
  track.repair(plan.visits[0].repair)
  loop {
    track.run(express, 40)
    track.run(freight, 20)
    if not find_restrictions(track.sleepers, plan.limits).is_empty() { break }
    days += 1
  }

  expect days > 30
  long = forecast_on(smooth_dip(), Plan { ..plan, days: days + 50 })
  exact = forecast_on(smooth_dip(), Plan { ..plan, days: days + 1 })
  short = forecast_on(smooth_dip(), Plan { ..plan, days })
  expect dated_lives(long) == [(days, :restricted)]
  expect dated_lives(exact) == [(days, :restricted)]
  expect dated_lives(short) == [(days, :holding)]

  restrictions = find_restrictions(track.sleepers, plan.limits)
  expect exact.reports == [Report { days: days + 1, profile: track.sleepers, restrictions }]
}

test "a lift that's too small to clear the restriction has no life" {
  found = forecast_on(smooth_dip(), mixed_plan(5, [visit(2, 10, 50, 1_000)]))
  expect dated_lives(found) == [(0, :ineffective)]
}

test "visits may be in any order, or after the plan's end" {
  visits = [15, 20, 3, 1 << 56].map(day => visit(day, 10, 50))
  expect dated_lives(forecast_on(smooth_dip(), mixed_plan(20, visits)))
    == [(5, :holding), (0, :not_made), (12, :reworked), (0, :not_made)]
}

test "a lift next door that leaves a repair in a dip ends its life" {
  survey = sleepers_at([0, 0, 0, 0, 30_000])
  limits = [Limit { defect: :dip(1), size: 7_000, speed: 50 }]
  plan = quiet_plan(5, [visit(0, 2, 3), visit(2, 3, 4)], limits)
  expect forecast_on(survey, plan).lives[0] == Life { days: 2, ending: :restricted }
}

test "a visit next door isn't rework, and two passes on one day are one job" {
  next_door = forecast_on(smooth_dip(), mixed_plan(9, [visit(0, 10, 50), visit(4, 50, 61)]))
  expect dated_lives(next_door) == [(9, :holding), (5, :holding)]

  pass = visit(0, 10, 50, 4_000)
  once = forecast_on(smooth_dip(), mixed_plan(1, [pass]))
  twice = forecast_on(smooth_dip(), mixed_plan(1, [pass, pass]))
  expect dated_lives(once) == [(0, :ineffective)]
  expect dated_lives(twice) == [(1, :holding), (1, :holding)]
}

test "a repair outlives the next night's overlap" {
  plan = freight_plan([visit(0, 30, 70), visit(1, each(69, 70), 100)])
  expect forecast_on(soft_spot(), plan).lives
    == [Life { days: 203, ending: :restricted }, Life { days: 999, ending: :holding }]
}

test "half of a stretch is rework, and a sleeper less isn't" {
  less = forecast_on(level_track(100), quiet_plan(10, [visit(0, 10, 50), visit(3, 31, 60)]))
  half = forecast_on(level_track(100), quiet_plan(10, [visit(0, 10, 50), visit(3, 30, 60)]))
  expect dated_lives(less) == [(10, :holding), (7, :holding)]
  expect dated_lives(half) == [(3, :reworked), (7, :holding)]
}

test "later visits add up, and a sleeper counts once" {
  visits = [visit(0, 10, 50), visit(2, 0, 20), visit(4, 0, 20), visit(6, 40, 60)]
  expect dated_lives(forecast_on(level_track(100), quiet_plan(10, visits)))
    == [(6, :reworked), (2, :reworked), (6, :holding), (4, :holding)]
}

test "a visit on a repair's own day doesn't count toward rework" {
  visits = [visit(0, 10, 50), visit(0, 0, 29), visit(3, 40, 60)]
  expect dated_lives(forecast_on(level_track(100), quiet_plan(10, visits)))
    == [(10, :holding), (10, :holding), (7, :holding)]
}

test "two repairs that meet on a bridge don't rework each other" {
  var survey = level_track(30)
  for at in 12..18 { survey[at].is_on_bridge = true }
  plan = mixed_plan(9, [visit(0, 0, 18), visit(1, 12, 30)])
  expect forecast_on(survey, plan).lives[0] == Life { days: 9, ending: :holding }
}

test "only the sleepers off a bridge count, and a stretch with none is never reworked" {
  var survey = level_track(100)
  for at in 20..40 { survey[at].is_on_bridge = true }
  visits = [visit(0, 10, 50), visit(0, 22, 38), visit(2, 11, 40), visit(5, 49, 60)]
  expect dated_lives(forecast_on(survey, quiet_plan(10, visits)))
    == [(5, :reworked), (10, :holding), (8, :holding), (5, :holding)]
}

test "a restriction on a shared sleeper ends a life, unless it's reworked that morning" {
  // The last machine lifts sleeper 4 toward the high one, which leaves only the shared 3 in a dip.
  survey = sleepers_at([0, 0, 0, 0, 0, 30_000])
  limits = [Limit { defect: :dip(1), size: 7_000, speed: 50 }]
  (start, ending) = each((0, Ending.restricted), (2, Ending.reworked))
  visits = [visit(0, start, 4), visit(2, 3, 4), visit(2, 4, 5)]
  expect dated_lives(forecast_on(survey, quiet_plan(10, visits, limits)))[0] == (2, ending)
}

test "a repair is reworked just when later machines have repacked half of its stone" (seed: u64) {
  var rng = random.new(seed)
  survey = level_track(12).map(sleeper => Sleeper { ..sleeper, is_on_bridge: rng.chance(0.5) })
  track = Track(Design {}, survey)
  plan = any_plan(edit rng, survey.size)
  for i, life in forecast(track, plan).lives {
    made = plan.visits[i].day
    own = repacked_by(track, [plan.visits[i]])
    var end = plan.days
    for day in reverse made + 1..plan.days {
      later = repacked_by(track, plan.visits.filter(one => made < one.day <= day))
      redone = own.count(at => later.has(at))
      if not own.is_empty() and redone >= own.size - redone { end = day }
    }

    expect (life.ending is :reworked) == (end < plan.days)
    expect life.days == max(end - made, 0)
  }
}

// What some machines work on is found by letting them loose on firm track.
fn repacked_by(firm: Track, visits: [Visit]) -> List<Int> {
  var tried = copy firm
  for one in visits { tried.repair(one.repair) }
  List.filled_by(firm.sleepers.size, at => at).filter(at => tried.sleepers[at] != firm.sleepers[at])
}
