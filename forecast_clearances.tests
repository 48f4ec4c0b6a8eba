// What a row's clearance changes in a forecast, and what it doesn't.

import random
import ./forecast { Booking, Ending, Life, Plan, forecast }
import ./limits { Limit, Restriction }
import ./plain { any_design, any_survey, plain_speeds, unrestricted, without_clearances }
import ./plans {
  any_ordered_plan, booked_visits, dated_lives, forecast_on, freight_plan, quiet_plan, soft_spot,
  visit,
}
import ./samples { nightly, pit_limit, pitted_track }
import ./shift { StandingOrder }
import ./survey { Stretch }
import ./track { Track }

test "a clearance shows in the counts and the reports" {
  found = forecast_on(pitted_track([(50, 9)]), quiet_plan(3, [], [pit_limit(10)]))
  expect found.counts == [21, 21, 21]
  expect found.reports[0].restrictions
    == [Restriction { stretch: Stretch { start: 40, end: 61 }, speed: 80 }]
}

test "an order books the defect with its own margin, and the clearance goes with the defect" {
  order = StandingOrder { ..nightly, triggers: [], first_day: 1, margin: 2 }
  found = forecast_on(pitted_track([(50, 9)]), quiet_plan(3, [], [pit_limit(10)], order))
  expect found.booked
    == [Booking { visit: visit(1, 48, 53), life: Life { days: 2, ending: :holding } }]
  expect found.counts == [21, 0, 0]
  expect found.reports[0].restrictions.is_empty()
}

test "a repair in the clearance of a defect outside it is ineffective, and one beyond it holds" {
  visits = [visit(0, 30, 40), visit(0, 30, 41), visit(0, 60, 70), visit(0, 61, 70)]
  found = forecast_on(pitted_track([(50, 9)]), quiet_plan(3, visits, [pit_limit(10)]))
  expect dated_lives(found) == [(3, :holding), (0, :ineffective), (0, :ineffective), (3, :holding)]
}

test "a life ends on the day when a clearance reaches its stretch" {
  // The soft spot comes back on day 203, far from the second repair.
  visits = [visit(0, 30, 70), visit(0, 80, 100)]
  (clearance, days, ending) = each((10, 1_000, Ending.holding), (40, 203, Ending.restricted))
  limits = [Limit { defect: :dip(8), size: 7_000, speed: 60, clearance }]
  expect forecast_on(soft_spot(), Plan { ..freight_plan(visits), limits }).lives
    == [Life { days: 203, ending: :restricted }, Life { days, ending }]
}

test "each report gives each sleeper the speed that the plain version does" (seed: u64) {
  var rng = random.new(seed)
  track = Track(any_design(edit rng), any_survey(edit rng, rng.below(30)))
  plan = any_ordered_plan(edit rng, track.sleepers.size)
  for one in forecast(track, plan).reports {
    var speeds = List.filled(one.profile.size, unrestricted)
    for restriction in one.restrictions {
      speeds[restriction.stretch.start..restriction.stretch.end].fill(restriction.speed)
    }

    expect speeds == plain_speeds(one.profile, plan.limits)
  }
}

test "a clearance never changes a height, or which visits an order books" (seed: u64) {
  var rng = random.new(seed)
  track = Track(any_design(edit rng), any_survey(edit rng, 24))
  plan = any_ordered_plan(edit rng, 24)
  found = forecast(track, plan)
  bare = forecast(track, Plan { ..plan, limits: without_clearances(plan.limits) })
  expect booked_visits(found) == booked_visits(bare)
  expect found.reports.map(one => one.profile) == bare.reports.map(one => one.profile)
}
