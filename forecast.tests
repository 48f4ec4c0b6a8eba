import random
import ./design { Design }
import ./limits { Trigger }
import ./plain {
  PlainTrack, any_design, any_limit, any_survey, plain_speeds, unrestricted, without_clearances,
}
import ./plans {
  any_ordered_plan, any_plan, booked_lives, booked_visits, dated_lives, follow_by_hand, forecast_on,
  freight_plan, mixed_plan, quiet_plan, smooth_dip, soft_spot, visit,
}
import ./samples {
  express, freight, level_track, nightly, pit_limit, pit_limits, pitted_track, repair_of,
  sleepers_at,
}

test "a repair lasts until the day when running the trains by hand finds a restriction" {
  plan = mixed_plan(1_500, [visit(0, 10, 50)])
  var track = Track(Design {}, smooth_dip()), days = 0
  track.repair(plan.visits[0].repair)
  loop {
    track.run(express, 40)
    track.run(freight, 20)
    if not find_restrictions(track.sleepers, plan.limits).is_empty() { break }
    days += 1
  }

  expect days > 30
  long = forecast_on(smooth_dip(), Plan { ..plan, days: days + 50 })
  exact = forecast_on(smooth_dip(), Plan { ..plan, days: days + 1 })
  short = forecast_on(smooth_dip(), Plan { ..plan, days })
  expect dated_lives(long) == [(days, :restricted)]
  expect dated_lives(exact) == [(days, :restricted)]
  expect dated_lives(short) == [(days, :holding)]

  restrictions = find_restrictions(track.sleepers, plan.limits)
  expect exact.reports == [Report { days: days + 1, profile: track.sleepers, restrictions }]
}

test "a lift that's too small to clear the restriction has no life" {
  found = forecast_on(smooth_dip(), mixed_plan(5, [visit(2, 10, 50, 1_000)]))
  expect dated_lives(found) == [(0, :ineffective)]
}

test "visits may be in any order, or after the plan's end" {
  visits = [15, 20, 3, 1 << 56].map(day => visit(day, 10, 50))
  expect dated_lives(forecast_on(smooth_dip(), mixed_plan(20, visits)))
    == [(5, :holding), (0, :not_made), (12, :reworked), (0, :not_made)]
}

test "a visit next door isn't rework, and two passes on one day are one job" {
  next_door = forecast_on(smooth_dip(), mixed_plan(9, [visit(0, 10, 50), visit(4, 50, 61)]))
  expect dated_lives(next_door) == [(9, :holding), (5, :holding)]

  pass = visit(0, 10, 50, 4_000)
  once = forecast_on(smooth_dip(), mixed_plan(1, [pass]))
  twice = forecast_on(smooth_dip(), mixed_plan(1, [pass, pass]))
  expect dated_lives(once) == [(0, :ineffective)]
  expect dated_lives(twice) == [(1, :holding), (1, :holding)]
}

test "a day's visits are made in the order given" {
  // Each sleeper is lifted to halfway between its neighbors, so the second one lifted gains more.
  survey = sleepers_at([0, -8_000, -8_000, 0])
  (first, second, at_1, at_2) = each((1, 2, -4_000, -2_000), (2, 1, -2_000, -4_000))
  visits = [first, second].map(at => visit(0, at, at + 1))
  found = forecast_on(survey, quiet_plan(1, visits))
  expect found.reports[0].profile.map(sleeper => sleeper.height) == [0, at_1, at_2, 0]
}

test "a lift next door that leaves a repair in a dip ends its life" {
  survey = sleepers_at([0, 0, 0, 0, 30_000])
  limits = [Limit { defect: :dip(1), size: 7_000, speed: 50 }]
  plan = quiet_plan(5, [visit(0, 2, 3), visit(2, 3, 4)], limits)
  expect forecast_on(survey, plan).lives[0] == Life { days: 2, ending: :restricted }
}

test "a repair that stops partway through a dip holds, with a restriction just outside it" {
  // The dip is smooth until the machine leaves a kink at its bottom.
  survey = sleepers_at(List.filled_by(61, at => 50 * (at - 30).pow(2)))
  limits = [Limit { defect: :dip(1), size: 500, speed: 50 }]
  expect find_restrictions(survey, limits).is_empty()

  plan = quiet_plan(5, [visit(0, 0, 30)], limits)
  found = forecast_on(survey, plan)
  expect found.lives == [Life { days: 5, ending: :holding }]
  expect found.reports[0].restrictions.map(one => one.stretch) == [Stretch { start: 30, end: 31 }]
}

test "reports come as often as asked, and once at the end" {
  (days, report_every, expected) = each((7, 3, "[3, 6, 7]"), (6, 3, "[3, 6]"), (0, 1, "[0]"))
  found = forecast_on(smooth_dip(), Plan { ..mixed_plan(days), report_every })
  expect "{found.reports.map(one => one.days)}" == expected
  expect found.reports.all(one => one.restrictions.size == 1)
}

test "a report gives each sleeper the lowest speed of the whole table" {
  var survey = sleepers_at([0, -6_000, 0, 0, -12_000, 0, 0, 0])
  survey[7].gap = 2_000
  limits: List<Limit> = [
    Limit { defect: :dip(1), size: 5_000, speed: 80 },
    Limit { defect: :dip(1), size: 10_000, speed: 30 },
    Limit { defect: :gap, size: 2_000, speed: 60 },
  ]

  plan = quiet_plan(each(0, 1), [], limits)
  found = forecast_on(survey, plan).reports[0].restrictions
  expect found.map(one => (one.stretch.start, one.stretch.end, one.speed))
    == [(1, 2, 80), (4, 5, 30), (7, 8, 60)]
}

test "any seven days have a week's trains, evenly spread" (per_week: Size, first: u32) {
  service = Service { train: express, per_week }
  counts = List.filled_by(7, i => service.trains_on(Int(first) + i))
  expect counts.sum() == per_week and counts.all(count => 0 <= count - per_week / 7 <= 1)
}

test "three trains a week run on days 2, 4 and 6" {
  services: List<Service> = [Service { train: Train { ..freight, axles: 12_000 }, per_week: 3 }]
  plan = Plan { days: 7, services, visits: [], limits: [], report_every: 1 }
  found = forecast(Track(Design { step: 0 }, level_track(20)), plan)
  expect found.reports.map(one => one.profile[10].height) == [0, 0, -23, -23, -46, -46, -69]
}

test "a forecast's profiles are those of following the plan by hand" (seed: u64) {
  var rng = random.new(seed)
  design = any_design(edit rng)
  survey = any_survey(edit rng, 12)
  plan = any_plan(edit rng, survey.size)
  (profiles, _) = follow_by_hand(PlainTrack(design, survey), plan)
  reports = forecast(Track(design, survey), plan).reports
  expect reports.size == max(plan.days, 1)
  for one in reports { expect one.profile == profiles[one.days] }
}

test "a visit that's off the track is refused, even if it would never be made" {
  plan = mixed_plan(1, [visit(0, 10, 50), visit(9, 3, 62)])
  expect forecast_on(smooth_dip(), plan) fails :off_track(OffTrack {
    stretch: Stretch { start: 3, end: 62 },
  })
}

test "track that gives way says when, and a plan that ends before then succeeds" {
  var survey = level_track(9)
  for edit sleeper in survey { sleeper.height = -9_999_999_900 }

  // It has room for two steps of 50 micrometers. At 6.2 a day, the third comes on day 24.
  expect forecast_on(survey, mixed_plan(30)) fails :gave_way(Collapse { day: 24, sleeper: 0 })
  expect forecast_on(survey, mixed_plan(24)) succeeds
}

test "track that gives way says where" {
  cliff = sleepers_at([0, 0, 0, 5_000_000, 5_000_000])
  expect forecast_on(cliff, mixed_plan(3)) fails :gave_way(Collapse { day: 0, sleeper: 2 })
}

test "a forecast carries on from a used track, with its kinks and what it's owed" {
  var track = Track(Design {}, smooth_dip())
  track.repair(repair_of(10, 50))
  track.run(express, 1_003)
  found = forecast(track, mixed_plan(40))
  for _ in 0..40 {
    track.run(express, 40)
    track.run(freight, 20)
  }

  expect found.reports[0].profile == track.sleepers
}

test "two repairs that meet on a bridge don't rework each other" {
  var survey = level_track(30)
  for at in 12..18 { survey[at].is_on_bridge = true }
  plan = mixed_plan(9, [visit(0, 0, 18), visit(1, 12, 30)])
  expect forecast_on(survey, plan).lives[0] == Life { days: 9, ending: :holding }
}

test "a repair outlives the next night's overlap" {
  plan = freight_plan([visit(0, 30, 70), visit(1, each(69, 70), 100)])
  expect forecast_on(soft_spot(), plan).lives
    == [Life { days: 203, ending: :restricted }, Life { days: 999, ending: :holding }]
}

test "half of a stretch is rework, and a sleeper less isn't" {
  less = forecast_on(level_track(100), quiet_plan(10, [visit(0, 10, 50), visit(3, 31, 60)]))
  half = forecast_on(level_track(100), quiet_plan(10, [visit(0, 10, 50), visit(3, 30, 60)]))
  expect dated_lives(less) == [(10, :holding), (7, :holding)]
  expect dated_lives(half) == [(3, :reworked), (7, :holding)]
}

test "later visits add up, and a sleeper counts once" {
  visits = [visit(0, 10, 50), visit(2, 0, 20), visit(4, 0, 20), visit(6, 40, 60)]
  expect dated_lives(forecast_on(level_track(100), quiet_plan(10, visits)))
    == [(6, :reworked), (2, :reworked), (6, :holding), (4, :holding)]
}

test "a visit on a repair's own day doesn't count toward rework" {
  visits = [visit(0, 10, 50), visit(0, 0, 29), visit(3, 40, 60)]
  expect dated_lives(forecast_on(level_track(100), quiet_plan(10, visits)))
    == [(10, :holding), (10, :holding), (7, :holding)]
}

test "only the sleepers off a bridge count, and a stretch with none is never reworked" {
  var survey = level_track(100)
  for at in 20..40 { survey[at].is_on_bridge = true }
  visits = [visit(0, 10, 50), visit(0, 22, 38), visit(2, 11, 40), visit(5, 49, 60)]
  expect dated_lives(forecast_on(survey, quiet_plan(10, visits)))
    == [(5, :reworked), (10, :holding), (8, :holding), (5, :holding)]
}

test "a restriction on a shared sleeper ends a life, unless it's reworked that morning" {
  // The last machine lifts sleeper 4 toward the high one, which leaves only the shared 3 in a dip.
  survey = sleepers_at([0, 0, 0, 0, 0, 30_000])
  limits = [Limit { defect: :dip(1), size: 7_000, speed: 50 }]
  (start, ending) = each((0, Ending.restricted), (2, Ending.reworked))
  visits = [visit(0, start, 4), visit(2, 3, 4), visit(2, 4, 5)]
  expect dated_lives(forecast_on(survey, quiet_plan(10, visits, limits)))[0] == (2, ending)
}

test "a repair is reworked just when later machines have repacked half of its stone" (seed: u64) {
  var rng = random.new(seed)
  survey = level_track(12).map(sleeper => Sleeper { ..sleeper, is_on_bridge: rng.chance(0.5) })
  track = Track(Design {}, survey)
  plan = any_plan(edit rng, survey.size)
  for i, life in forecast(track, plan).lives {
    made = plan.visits[i].day
    own = repacked_by(track, [plan.visits[i]])
    var end = plan.days
    for day in reverse made + 1..plan.days {
      later = repacked_by(track, plan.visits.filter(one => made < one.day <= day))
      redone = own.count(at => later.has(at))
      if not own.is_empty() and redone >= own.size - redone { end = day }
    }

    expect (life.ending is :reworked) == (end < plan.days)
    expect life.days == max(end - made, 0)
  }
}

// What some machines work on is found by letting them loose on firm track.
fn repacked_by(firm: Track, visits: [Visit]) -> List<Int> {
  var tried = copy firm
  for one in visits { tried.repair(one.repair) }
  List.filled_by(firm.sleepers.size, at => at).filter(at => tried.sleepers[at] != firm.sleepers[at])
}

test "each day's count is of the sleepers that are restricted after its trains" (seed: u64) {
  var rng = random.new(seed)
  track = Track(any_design(edit rng), any_survey(edit rng, 12))
  limits = List.filled_by(rng.below(4), _ => any_limit(edit rng))
  plan = Plan { ..any_plan(edit rng, 12), limits }
  found = forecast(track, plan)
  expect found.counts.size == plan.days
  for day, count in found.counts {
    expect count == found.reports[day].restrictions.sum(one => one.stretch.end - one.stretch.start)
  }
}

test "a soft spot that's never repaired has the same count every day" {
  expect forecast_on(soft_spot(), freight_plan()).counts == List.filled(1_000, 7)
}

// A plan with no trains, and a table for pits.
fn pit_plan(days: Size, order: StandingOrder, visits: [Visit] = []) -> Plan {
  quiet_plan(days, visits, pit_limits, order)
}

fn monthly_plan(triggers: [Trigger]) -> Plan {
  Plan { ..freight_plan(), order: StandingOrder { ..nightly, triggers, interval: 30, margin: 16 } }
}

test "a monthly machine with a trigger keeps a soft spot at full speed" {
  found = forecast_on(soft_spot(), monthly_plan([Trigger { defect: :dip(8), size: 6_000 }]))
  expect booked_visits(found) == [0, 150, 330, 510, 690, 870].map(day => visit(day, 31, 70))
  expect found.counts == List.filled(1_000, 0)
}

test "with no trigger, it only comes once the soft spot is restricted" {
  found = forecast_on(soft_spot(), monthly_plan([]))
  expect booked_visits(found) == [0, 210, 450, 690, 930].map(day => visit(day, 31, 70))
  expect booked_lives(found) == [
    (203, :restricted),
    (227, :restricted),
    (224, :restricted),
    (224, :restricted),
    (70, :holding),
  ]
  expect found.counts.count(count => count > 0) == 52
  expect found.counts.find_where(count => count > 0) == 203
}

fn five_pits() -> List<Sleeper> { pitted_track([(2, 5), (30, 5), (41, 5), (53, 5), (97, 5)]) }

test "the first shift books every job that fits, and later ones find nothing" {
  found = forecast_on(five_pits(), pit_plan(6, StandingOrder { ..nightly, first_day: 2 }))
  expect booked_visits(found)
    == [visit(2, 0, 8), visit(2, 25, 47), visit(2, 48, 59), visit(2, 92, 100)]
  expect booked_lives(found) == List.filled(4, (4, Ending.holding))
  expect found.lives.is_empty()
}

test "short shifts take the slowest job first, and then the nearest" {
  survey = pitted_track([(10, 5), (30, 9), (50, 13), (70, 9)])
  order = StandingOrder { ..nightly, first_day: 1, interval: 2, length: 11 }
  found = forecast_on(survey, pit_plan(8, order))
  expect booked_visits(found)
    == [visit(1, 45, 56), visit(3, 25, 36), visit(5, 65, 76), visit(7, 5, 16)]
  expect found.counts == [3, 2, 2, 1, 1, 0, 0, 0]
}

test "a job that's passed over is found again by the next shift" {
  survey = pitted_track([(10, 13), (40, 9), (48, 9), (80, 5)])
  found = forecast_on(survey, pit_plan(3, StandingOrder { ..nightly, length: 25 }))
  expect booked_visits(found) == [visit(0, 5, 16), visit(0, 75, 86), visit(1, 35, 54)]
  expect found.counts == [2, 0, 0]
}

test "the pieces of a long job are ranked apart" {
  survey = pitted_track([(10, 5), (20, 5), (30, 5), (40, 13)])
  order = StandingOrder { ..nightly, length: 20 }
  expect booked_visits(forecast_on(survey, pit_plan(4, order)))
    == [visit(0, 25, 45), visit(1, 5, 25)]
}

test "a sleeper rests after a dated visit, and after a booked one" {
  survey = pitted_track([(50, 20)])
  visits = [visit(0, 40, 60, 5_000)]
  order = StandingOrder { ..nightly, lift_limit: 5_000, rest: 2 }
  found = forecast_on(survey, pit_plan(10, order, visits))
  expect booked_visits(found) == [3, 6, 9].map(day => visit(day, 45, 56, 5_000))
  expect found.lives == [Life { days: 0, ending: :ineffective }]
  expect booked_lives(found) == [(0, :ineffective), (3, :reworked), (1, :holding)]
  expect found.counts == [1, 1, 1, 1, 1, 1, 0, 0, 0, 0]

  unrested = forecast_on(survey, pit_plan(10, StandingOrder { ..order, rest: 0 }, visits))
  expect booked_visits(unrested) == [1, 2, 3].map(day => visit(day, 45, 56, 5_000))
}

test "a sleeper that has had no visit isn't resting, however long the rest" {
  order = StandingOrder { ..nightly, lift_limit: 0, rest: 1 << 56 }
  later = [visit(2, 40, 60)]
  expect booked_visits(forecast_on(pitted_track([(50, 20)]), pit_plan(5, order, later)))
    == [visit(0, 45, 56, 0)]
}

test "a repair that was made before the forecast gives no rest" {
  var track = Track(Design {}, pitted_track([(50, 20)]))
  track.repair(repair_of(40, 60, 5_000))
  order = StandingOrder { ..nightly, triggers: [], rest: 100 }
  plan = quiet_plan(1, [], [pit_limit(0)], order)
  found = forecast(track, plan)
  expect booked_visits(found) == [visit(0, 45, 56)]
  expect found.counts == [0] and found.reports[0].profile[50].height == 0
}

test "sleepers on a bridge count toward a shift's length" {
  var survey = pitted_track([(30, 13), (80, 9)])
  for at in 32..60 { survey[at].is_on_bridge = true }
  (length, second_day) = each((21, 1), (22, 0))
  order = StandingOrder { ..nightly, triggers: [], length }
  expect booked_visits(forecast_on(survey, pit_plan(2, order)))
    == [visit(0, 25, 36), visit(second_day, 75, 86)]
}

test "a dip on a bridge is booked after every rest, if its margin reaches the stone" {
  var survey = pitted_track([(46, 9), (57, 9)])
  for at in 40..60 { survey[at].is_on_bridge = true }
  found = forecast_on(survey, pit_plan(4, StandingOrder { ..nightly, margin: 4, rest: 2 }))
  expect booked_visits(found) == [visit(0, 53, 62), visit(3, 53, 62)]
  expect booked_lives(found) == [(0, :ineffective), (0, :ineffective)]
  expect found.reports[0].profile.map(one => one.height) == survey.map(one => one.height)
  expect found.counts == [2, 2, 2, 2]
}

test "nothing is booked if the plan ends before the first shift" {
  (days, first_day) = each((6, 6), (0, 2), (0, 0))
  found = forecast_on(five_pits(), pit_plan(days, StandingOrder { ..nightly, first_day }))
  expect found.booked.is_empty() and found.counts == List.filled(days, 0)
}

test "a life is judged after the shift, and a dated visit uses none of its length" {
  // The dated visit only repacks. Sleeper 60 is left due, and its margin takes in 59.
  survey = pitted_track([(59, 20), (60, 20)])
  visits = [visit(0, 0, 60, 0)]
  expect forecast_on(survey, pit_plan(1, StandingOrder { ..nightly, first_day: 1 }, visits)).lives
    == [Life { days: 0, ending: :ineffective }]
  found = forecast_on(survey, pit_plan(1, StandingOrder { ..nightly, length: 11 }, visits))
  expect booked_visits(found) == [visit(0, 55, 66)]
  expect found.lives == [Life { days: 1, ending: :holding }]
}

test "booked and dated visits rework each other" {
  visits = [visit(5, 45, 51), visit(0, 52, 58)]
  order = StandingOrder { ..nightly, first_day: 2 }
  found = forecast_on(pitted_track([(50, 5)]), pit_plan(8, order, visits))
  expect found.lives == [Life { days: 3, ending: :holding }, Life { days: 2, ending: :reworked }]
  expect found.booked
    == [Booking { visit: visit(2, 45, 56), life: Life { days: 3, ending: :reworked } }]
}

test "an order books just what following it by hand does" (seed: u64) {
  var rng = random.new(seed)
  design = any_design(edit rng)
  survey = any_survey(edit rng, rng.below(30))
  plan = any_ordered_plan(edit rng, survey.size)
  (profiles, booked) = follow_by_hand(PlainTrack(design, survey), plan)
  found = forecast(Track(design, survey), plan)
  expect booked_visits(found) == booked
  for one in found.reports { expect one.profile == profiles[one.days] }
}

test "the booked visits, dated by hand, give the same reports, lives and counts" (seed: u64) {
  var rng = random.new(seed)
  design = Design { ..any_design(edit rng), step: each(0, 200) }
  track = Track(design, any_survey(edit rng, 24))
  plan = any_ordered_plan(edit rng, 24)
  found = forecast(track, plan)
  lives = found.lives + found.booked.map(one => one.life)
  expect forecast(track, Plan { ..plan, visits: plan.visits + booked_visits(found), order: none })
    == Forecast { ..found, lives, booked: [] }
}

test "with no rest, a place that can't be cured keeps the machine from one that can" {
  var survey = pitted_track([(57, 13), (80, 9)])
  for at in 40..60 { survey[at].is_on_bridge = true }
  order = StandingOrder { ..nightly, length: 11 }
  unrested = forecast_on(survey, pit_plan(3, order))
  rested = forecast_on(survey, pit_plan(3, StandingOrder { ..order, rest: 1 }))
  expect booked_visits(unrested) == [0, 1, 2].map(day => visit(day, 52, 63))
  expect booked_visits(rested) == [visit(0, 52, 63), visit(1, 75, 86), visit(2, 52, 63)]
}

test "the rest of a job that was cut isn't carried forward" {
  // The first shift leaves 50..56. The next finds only sleeper 50 due, and cuts its margin afresh.
  order = StandingOrder { ..nightly, length: 6, rest: 9 }
  expect booked_visits(forecast_on(pitted_track([(49, 20), (50, 20)]), pit_plan(2, order)))
    == [visit(0, 44, 50), visit(1, 45, 51)]
}

test "track that gives way under an order says when" {
  var survey = level_track(9)
  for edit sleeper in survey { sleeper.height = -9_999_999_900 }

  // Repacking loosens the stone, so it gives way well before the day 24 of a plan with no order.
  order = StandingOrder { ..nightly, triggers: [Trigger { defect: :gap, size: 0 }], first_day: 5 }
  expect forecast_on(survey, Plan { ..mixed_plan(30), order }) fails :gave_way(Collapse {
    day: 5,
    sleeper: 0,
  })

  expect forecast_on(survey, Plan { ..mixed_plan(5), order }) succeeds
}

test "a clearance shows in the counts and the reports" {
  found = forecast_on(pitted_track([(50, 9)]), quiet_plan(3, [], [pit_limit(10)]))
  expect found.counts == [21, 21, 21]
  expect found.reports[0].restrictions
    == [Restriction { stretch: Stretch { start: 40, end: 61 }, speed: 80 }]
}

test "an order books the defect with its own margin, and the clearance goes with the defect" {
  order = StandingOrder { ..nightly, triggers: [], first_day: 1, margin: 2 }
  found = forecast_on(pitted_track([(50, 9)]), quiet_plan(3, [], [pit_limit(10)], order))
  expect found.booked
    == [Booking { visit: visit(1, 48, 53), life: Life { days: 2, ending: :holding } }]
  expect found.counts == [21, 0, 0]
  expect found.reports[0].restrictions.is_empty()
}

test "a repair in the clearance of a defect outside it is ineffective, and one beyond it holds" {
  visits = [visit(0, 30, 40), visit(0, 30, 41), visit(0, 60, 70), visit(0, 61, 70)]
  found = forecast_on(pitted_track([(50, 9)]), quiet_plan(3, visits, [pit_limit(10)]))
  expect dated_lives(found) == [(3, :holding), (0, :ineffective), (0, :ineffective), (3, :holding)]
}

test "a life ends on the day when a clearance reaches its stretch" {
  // The soft spot comes back on day 203, far from the second repair.
  visits = [visit(0, 30, 70), visit(0, 80, 100)]
  (clearance, days, ending) = each((10, 1_000, Ending.holding), (40, 203, Ending.restricted))
  limits = [Limit { defect: :dip(8), size: 7_000, speed: 60, clearance }]
  expect forecast_on(soft_spot(), Plan { ..freight_plan(visits), limits }).lives
    == [Life { days: 203, ending: :restricted }, Life { days, ending }]
}

test "each report gives each sleeper the speed that the plain version does" (seed: u64) {
  var rng = random.new(seed)
  track = Track(any_design(edit rng), any_survey(edit rng, rng.below(30)))
  plan = any_ordered_plan(edit rng, track.sleepers.size)
  for one in forecast(track, plan).reports {
    var speeds = List.filled(one.profile.size, unrestricted)
    for restriction in one.restrictions {
      speeds[restriction.stretch.start..restriction.stretch.end].fill(restriction.speed)
    }

    expect speeds == plain_speeds(one.profile, plan.limits)
  }
}

test "a clearance never changes a height, or which visits an order books" (seed: u64) {
  var rng = random.new(seed)
  track = Track(any_design(edit rng), any_survey(edit rng, 24))
  plan = any_ordered_plan(edit rng, 24)
  found = forecast(track, plan)
  bare = forecast(track, Plan { ..plan, limits: without_clearances(plan.limits) })
  expect booked_visits(found) == booked_visits(bare)
  expect found.reports.map(one => one.profile) == bare.reports.map(one => one.profile)
}

// Five hundred sleepers, which hang by 5 mm from number 100 up to `end`.
fn long_void(end: Size = 300) -> List<Sleeper> {
  var survey = level_track(500)
  for at in 100..end { survey[at].gap = 5_000 }
  survey
}

fn beside_soft_ground(take survey: List<Sleeper>) -> List<Sleeper> {
  for at in 90..100 { survey[at].stiffness = 25_000 }
  survey
}

// A year of freight trains, and a row for gaps.
fn void_plan(visits: [Visit] = []) -> Plan {
  limits: List<Limit> = [Limit { defect: :gap, size: 4_000, speed: 40 }]
  Plan { ..freight_plan(visits), days: 365, limits }
}

fn Stretch.covers(self, start: Size, end: Size) -> Bool { @start <= start and end <= @end }

// Whether every day has a restriction, and the last report has one over all of these sleepers.
fn Forecast.stays_restricted(self, start: Size, end: Size) -> Bool {
  not @counts.has(0) and @reports[0].restrictions.any(one => one.stretch.covers(start, end))
}

test "soft ground doesn't close the far end of a surveyed void" {
  found = forecast_on(beside_soft_ground(long_void()), void_plan())
  expect found.stays_restricted(130, 290)
  expect found.reports[0].profile[290].gap >= 4_500
}

test "an order that starts half a year later still finds that void" {
  order = StandingOrder { ..nightly, triggers: [], first_day: 180, interval: 30, length: 500 }
  found = forecast_on(beside_soft_ground(long_void()), Plan { ..void_plan(), order })
  expect booked_visits(found).any(one => one.day == 180 and one.repair.stretch.covers(130, 290))
}

test "one sleeper on the stone doesn't close the void around it" {
  var survey = long_void()
  survey[110].gap = 0
  expect forecast_on(survey, void_plan()).stays_restricted(140, 290)
}

test "soft ground doesn't close a void of fifty sleepers" {
  expect forecast_on(beside_soft_ground(long_void(150)), void_plan()).stays_restricted(130, 145)
}

test "packing half of a void leaves the rest restricted" {
  found = forecast_on(long_void(), void_plan([visit(0, 100, 200)]))
  expect found.lives == [Life { days: 365, ending: :holding }] and not found.counts.has(0)
  expect found.reports[0].restrictions
    == [Restriction { stretch: Stretch { start: 207, end: 299 }, speed: 40 }]
  expect found.reports[0].profile[150].gap == 0
}

test "a track that's made from a profile forgets that its dip was settled stone" {
  var survey = level_track(100)
  for at in 46..55 { survey[at].stiffness = 25_000 }
  var track = Track(Design {}, survey)
  expect forecast(track, freight_plan()).counts.count(count => count == 0) == 568

  // A longer plan from the first survey keeps the history, and so does running the trains.
  expect forecast(track, freight_plan([visit(569, 30, 70)])).lives[0].days == 390
  track.run(freight, 569 * 20)
  plan = freight_plan([visit(0, 30, 70)])
  expect forecast(track, plan).lives[0].days == 390
  expect forecast_on(track.profile(), plan).lives[0].days == 153
}

test "a designed vertical curve is a dip, until its levels are subtracted" {
  // A radius of 5,000 m reaches a gradient of 1% in 50 m.
  designed = List.filled_by(1_000, at => {
    millimeters = 600 * (at - 500).abs()
    if millimeters <= 50_000 { millimeters.pow(2) / 10_000 } else { 10 * millimeters - 250_000 }
  })

  survey = designed.map(height => Sleeper { height, stiffness: 60_000 })
  limits: List<Limit> = [Limit { defect: :dip(16), size: 7_000, speed: 60 }]
  expect find_restrictions(survey, limits).map(one => one.stretch)
    == [Stretch { start: 422, end: 579 }]

  triggers: List<Trigger> = [Trigger { defect: :dip(8), size: 2_000 }]
  order = StandingOrder { ..nightly, triggers, interval: 7, length: 500, margin: 16 }
  plan = quiet_plan(365, order: order)
  expect forecast_on(survey, plan).reports[0].profile[500].height == 467_800

  errors =
    List.filled_by(1_000, at => Sleeper { ..survey[at], height: survey[at].height - designed[at] })
  found = forecast_on(errors, Plan { ..plan, limits })
  expect found.booked.is_empty() and found.reports[0].restrictions.is_empty()
}

test "trains keep their own speeds through a restriction" {
  (speed, gap) = each((200, 7_311), (60, 175))
  services: List<Service> = [Service { train: Train { ..express, speed }, per_week: 700 }]
  plan = Plan { ..freight_plan(), days: 1_095, services }
  found = forecast_on(pitted_track([(50, 9)]), plan)
  expect not found.counts.has(0) and found.reports[0].profile[50].gap == gap
}
