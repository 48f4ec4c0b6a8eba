// A plan's days, its reports and counts, and when it's refused. Each other subject has a file of
// its own beside this one.

import random
import ./design { Design }
import ./plain { PlainTrack, any_design, any_limit, any_survey }
import ./plans {
  any_plan, follow_by_hand, forecast_on, freight_plan, mixed_plan, quiet_plan, smooth_dip,
  soft_spot, visit,
}
import ./samples { express, freight, level_track, repair_of, sleepers_at }

test "a day's visits are made in the order given" {
  // Each sleeper is lifted to halfway between its neighbors, so the second one lifted gains more.
  survey = sleepers_at([0, -8_000, -8_000, 0])
  (first, second, at_1, at_2) = each((1, 2, -4_000, -2_000), (2, 1, -2_000, -4_000))
  visits = [first, second].map(at => visit(0, at, at + 1))
  found = forecast_on(survey, quiet_plan(1, visits))
  expect found.reports[0].profile.map(sleeper => sleeper.height) == [0, at_1, at_2, 0]
}

test "any seven days have a week's trains, evenly spread" (per_week: Size, first: u32) {
  service = Service { train: express, per_week }
  counts = List.filled_by(7, i => service.trains_on(Int(first) + i))
  expect counts.sum() == per_week and counts.all(count => 0 <= count - per_week / 7 <= 1)
}

test "three trains a week run on days 2, 4 and 6" {
  services: List<Service> = [Service { train: Train { ..freight, axles: 12_000 }, per_week: 3 }]
  plan = Plan { days: 7, services, visits: [], limits: [], report_every: 1 }
  found = forecast(Track(Design { step: 0 }, level_track(20)), plan)
  expect found.reports.map(one => one.profile[10].height) == [0, 0, -23, -23, -46, -46, -69]
}

test "a forecast's profiles are those of following the plan by hand" (seed: u64) {
  var rng = random.new(seed)
  design = any_design(edit rng)
  survey = any_survey(edit rng, 12)
  plan = any_plan(edit rng, survey.size)
  (profiles, _) = follow_by_hand(PlainTrack(design, survey), plan)
  reports = forecast(Track(design, survey), plan).reports
  expect reports.size == max(plan.days, 1)
  for one in reports { expect one.profile == profiles[one.days] }
}

test "a forecast carries on from a used track, with its kinks and what it's owed" {
  var track = Track(Design {}, smooth_dip())
  track.repair(repair_of(10, 50))
  track.run(express, 1_003)
  found = forecast(track, mixed_plan(40))
  for _ in 0..40 {
    track.run(express, 40)
    track.run(freight, 20)
  }

  expect found.reports[0].profile == track.sleepers
}

test "reports come as often as asked, and once at the end" {
  (days, report_every, expected) = each((7, 3, "[3, 6, 7]"), (6, 3, "[3, 6]"), (0, 1, "[0]"))
  found = forecast_on(smooth_dip(), Plan { ..mixed_plan(days), report_every })
  expect "{found.reports.map(one => one.days)}" == expected
  expect found.reports.all(one => one.restrictions.size == 1)
}

test "a report gives each sleeper the lowest speed of the whole table" {
  var survey = sleepers_at([0, -6_000, 0, 0, -12_000, 0, 0, 0])
  survey[7].gap = 2_000
  limits: List<Limit> = [
    Limit { defect: :dip(1), size: 5_000, speed: 80 },
    Limit { defect: :dip(1), size: 10_000, speed: 30 },
    Limit { defect: :gap, size: 2_000, speed: 60 },
  ]

  plan = quiet_plan(each(0, 1), [], limits)
  found = forecast_on(survey, plan).reports[0].restrictions
  expect found.map(one => (one.stretch.start, one.stretch.end, one.speed))
    == [(1, 2, 80), (4, 5, 30), (7, 8, 60)]
}

test "each day's count is of the sleepers that are restricted after its trains" (seed: u64) {
  var rng = random.new(seed)
  track = Track(any_design(edit rng), any_survey(edit rng, 12))
  limits = List.filled_by(rng.below(4), _ => any_limit(edit rng))
  plan = Plan { ..any_plan(edit rng, 12), limits }
  found = forecast(track, plan)
  expect found.counts.size == plan.days
  for day, count in found.counts {
    expect count == found.reports[day].restrictions.sum(one => one.stretch.end - one.stretch.start)
  }
}

test "a soft spot that's never repaired has the same count every day" {
  expect forecast_on(soft_spot(), freight_plan()).counts == List.filled(1_000, 7)
}

test "a visit that's off the track is refused, even if it would never be made" {
  plan = mixed_plan(1, [visit(0, 10, 50), visit(9, 3, 62)])
  expect forecast_on(smooth_dip(), plan) fails :off_track(OffTrack {
    stretch: Stretch { start: 3, end: 62 },
  })
}

test "track that gives way says when, and a plan that ends before then succeeds" {
  var survey = level_track(9)
  for edit sleeper in survey { sleeper.height = -9_999_999_900 }

  // It has room for two steps of 50 micrometers. At 6.2 a day, the third comes on day 24.
  expect forecast_on(survey, mixed_plan(30)) fails :gave_way(Collapse { day: 24, sleeper: 0 })
  expect forecast_on(survey, mixed_plan(24)) succeeds
}

test "track that gives way says where" {
  cliff = sleepers_at([0, 0, 0, 5_000_000, 5_000_000])
  expect forecast_on(cliff, mixed_plan(3)) fails :gave_way(Collapse { day: 0, sleeper: 2 })
}
