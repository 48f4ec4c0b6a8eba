// A long void that the survey found stays restricted until it's packed.

import ./forecast { Forecast, Life, Plan, Visit }
import ./limits { Limit, Restriction }
import ./plans { booked_visits, forecast_on, freight_plan, visit }
import ./samples { level_track, nightly }
import ./shift { StandingOrder }
import ./survey { Sleeper, Stretch }

// Five hundred sleepers, which hang by 5 mm from number 100 up to `end`.
fn long_void(end: Size = 300) -> List<Sleeper> {
  var survey = level_track(500)
  for at in 100..end { survey[at].gap = 5_000 }
  survey
}

fn beside_soft_ground(take survey: List<Sleeper>) -> List<Sleeper> {
  for at in 90..100 { survey[at].stiffness = 25_000 }
  survey
}

// A year of freight trains, and a row for gaps.
fn void_plan(visits: [Visit] = []) -> Plan {
  limits: List<Limit> = [Limit { defect: :gap, size: 4_000, speed: 40 }]
  Plan { ..freight_plan(visits), days: 365, limits }
}

fn Stretch.covers(self, start: Size, end: Size) -> Bool { @start <= start and end <= @end }

// Whether every day has a restriction, and the last report has one over all of these sleepers.
fn Forecast.stays_restricted(self, start: Size, end: Size) -> Bool {
  not @counts.has(0) and @reports[0].restrictions.any(one => one.stretch.covers(start, end))
}

test "soft ground doesn't close the far end of a surveyed void" {
  found = forecast_on(beside_soft_ground(long_void()), void_plan())
  expect found.stays_restricted(130, 290)
  expect found.reports[0].profile[290].gap >= 4_500
}

test "soft ground doesn't close a void of fifty sleepers" {
  expect forecast_on(beside_soft_ground(long_void(150)), void_plan()).stays_restricted(130, 145)
}

test "one sleeper on the stone doesn't close the void around it" {
  var survey = long_void()
  survey[110].gap = 0
  expect forecast_on(survey, void_plan()).stays_restricted(140, 290)
}

test "an order that starts half a year later still finds that void" {
  order = StandingOrder { ..nightly, triggers: [], first_day: 180, interval: 30, length: 500 }
  found = forecast_on(beside_soft_ground(long_void()), Plan { ..void_plan(), order })
  expect booked_visits(found).any(one => one.day == 180 and one.repair.stretch.covers(130, 290))
}

test "packing half of a void leaves the rest restricted" {
  found = forecast_on(long_void(), void_plan([visit(0, 100, 200)]))
  expect found.lives == [Life { days: 365, ending: :holding }] and not found.counts.has(0)
  expect found.reports[0].restrictions
    == [Restriction { stretch: Stretch { start: 207, end: 299 }, speed: 40 }]
  expect found.reports[0].profile[150].gap == 0
}
