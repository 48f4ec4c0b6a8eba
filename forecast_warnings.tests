// The forecasts that README.md describes under "What can mislead you".

import ./design { Design }
import ./forecast { Life, Plan, Service, forecast }
import ./limits { Limit, Trigger, find_restrictions }
import ./plans { booked_visits, forecast_on, freight_plan, quiet_plan, visit }
import ./samples { express, freight, level_track, nightly, pit_limits, pitted_track, sleepers_at }
import ./shift { StandingOrder }
import ./survey { Sleeper, Stretch }
import ./track { Track }
import ./wheels { Train }

test "a track that's made from a profile forgets that its dip was settled stone" {
  var survey = level_track(100)
  for at in 46..55 { survey[at].stiffness = 25_000 }
  var track = Track(Design {}, survey)
  expect forecast(track, freight_plan()).counts.count(count => count == 0) == 568

  // A longer plan from the first survey keeps the history, and so does running the trains.
  expect forecast(track, freight_plan([visit(569, 30, 70)])).lives[0].days == 390
  track.run(freight, 569 * 20)
  plan = freight_plan([visit(0, 30, 70)])
  expect forecast(track, plan).lives[0].days == 390
  expect forecast_on(track.profile(), plan).lives[0].days == 153
}

test "a designed vertical curve is a dip, until its levels are subtracted" {
  // A radius of 5,000 m reaches a gradient of 1% in 50 m.
  designed = List.filled_by(1_000, at => {
    millimeters = 600 * (at - 500).abs()
    if millimeters <= 50_000 { millimeters.pow(2) / 10_000 } else { 10 * millimeters - 250_000 }
  })

  survey = designed.map(height => Sleeper { height, stiffness: 60_000 })
  limits: List<Limit> = [Limit { defect: :dip(16), size: 7_000, speed: 60 }]
  expect find_restrictions(survey, limits).map(one => one.stretch)
    == [Stretch { start: 422, end: 579 }]

  triggers: List<Trigger> = [Trigger { defect: :dip(8), size: 2_000 }]
  order = StandingOrder { ..nightly, triggers, interval: 7, length: 500, margin: 16 }
  plan = quiet_plan(365, order: order)
  expect forecast_on(survey, plan).reports[0].profile[500].height == 467_800

  errors =
    List.filled_by(1_000, at => Sleeper { ..survey[at], height: survey[at].height - designed[at] })
  found = forecast_on(errors, Plan { ..plan, limits })
  expect found.booked.is_empty() and found.reports[0].restrictions.is_empty()
}

test "trains keep their own speeds through a restriction" {
  (speed, gap) = each((200, 7_311), (60, 175))
  services: List<Service> = [Service { train: Train { ..express, speed }, per_week: 700 }]
  plan = Plan { ..freight_plan(), days: 1_095, services }
  found = forecast_on(pitted_track([(50, 9)]), plan)
  expect not found.counts.has(0) and found.reports[0].profile[50].gap == gap
}

test "a repair that stops partway through a dip holds, with a restriction just outside it" {
  // The dip is smooth until the machine leaves a kink at its bottom.
  survey = sleepers_at(List.filled_by(61, at => 50 * (at - 30).pow(2)))
  limits = [Limit { defect: :dip(1), size: 500, speed: 50 }]
  expect find_restrictions(survey, limits).is_empty()

  plan = quiet_plan(5, [visit(0, 0, 30)], limits)
  found = forecast_on(survey, plan)
  expect found.lives == [Life { days: 5, ending: :holding }]
  expect found.reports[0].restrictions.map(one => one.stretch) == [Stretch { start: 30, end: 31 }]
}

test "with no rest, a place that can't be cured keeps the machine from one that can" {
  var survey = pitted_track([(57, 13), (80, 9)])
  for at in 40..60 { survey[at].is_on_bridge = true }
  order = StandingOrder { ..nightly, length: 11 }
  plan = quiet_plan(3, [], pit_limits, order)
  unrested = forecast_on(survey, plan)
  rested = forecast_on(survey, Plan { ..plan, order: StandingOrder { ..order, rest: 1 } })
  expect booked_visits(unrested) == [0, 1, 2].map(day => visit(day, 52, 63))
  expect booked_visits(rested) == [visit(0, 52, 63), visit(1, 75, 86), visit(2, 52, 63)]
}
