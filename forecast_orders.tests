// What a standing order books from day to day. shift.tests has the choices of one shift.

import random
import ./design { Design }
import ./forecast { Booking, Collapse, Ending, Forecast, Life, Plan, Visit, forecast }
import ./limits { Trigger }
import ./plain { PlainTrack, any_design, any_survey }
import ./plans {
  any_ordered_plan, booked_lives, booked_visits, follow_by_hand, forecast_on, freight_plan,
  mixed_plan, quiet_plan, soft_spot, visit,
}
import ./samples { level_track, nightly, pit_limit, pit_limits, pitted_track, repair_of }
import ./shift { StandingOrder }
import ./survey { Sleeper }
import ./track { Track }

// A plan with no trains, and a table for pits.
fn pit_plan(days: Size, order: StandingOrder, visits: [Visit] = []) -> Plan {
  quiet_plan(days, visits, pit_limits, order)
}

fn monthly_plan(triggers: [Trigger]) -> Plan {
  Plan { ..freight_plan(), order: StandingOrder { ..nightly, triggers, interval: 30, margin: 16 } }
}

fn five_pits() -> List<Sleeper> { pitted_track([(2, 5), (30, 5), (41, 5), (53, 5), (97, 5)]) }

test "a monthly machine with a trigger keeps a soft spot at full speed" {
  found = forecast_on(soft_spot(), monthly_plan([Trigger { defect: :dip(8), size: 6_000 }]))
  expect booked_visits(found) == [0, 150, 330, 510, 690, 870].map(day => visit(day, 31, 70))
  expect found.counts == List.filled(1_000, 0)
}

test "with no trigger, it only comes once the soft spot is restricted" {
  found = forecast_on(soft_spot(), monthly_plan([]))
  expect booked_visits(found) == [0, 210, 450, 690, 930].map(day => visit(day, 31, 70))
  expect booked_lives(found) == [
    (203, :restricted),
    (227, :restricted),
    (224, :restricted),
    (224, :restricted),
    (70, :holding),
  ]
  expect found.counts.count(count => count > 0) == 52
  expect found.counts.find_where(count => count > 0) == 203
}

test "the first shift books every job that fits, and later ones find nothing" {
  found = forecast_on(five_pits(), pit_plan(6, StandingOrder { ..nightly, first_day: 2 }))
  expect booked_visits(found)
    == [visit(2, 0, 8), visit(2, 25, 47), visit(2, 48, 59), visit(2, 92, 100)]
  expect booked_lives(found) == List.filled(4, (4, Ending.holding))
  expect found.lives.is_empty()
}

test "nothing is booked if the plan ends before the first shift" {
  (days, first_day) = each((6, 6), (0, 2), (0, 0))
  found = forecast_on(five_pits(), pit_plan(days, StandingOrder { ..nightly, first_day }))
  expect found.booked.is_empty() and found.counts == List.filled(days, 0)
}

test "short shifts take the slowest job first, and then the nearest" {
  survey = pitted_track([(10, 5), (30, 9), (50, 13), (70, 9)])
  order = StandingOrder { ..nightly, first_day: 1, interval: 2, length: 11 }
  found = forecast_on(survey, pit_plan(8, order))
  expect booked_visits(found)
    == [visit(1, 45, 56), visit(3, 25, 36), visit(5, 65, 76), visit(7, 5, 16)]
  expect found.counts == [3, 2, 2, 1, 1, 0, 0, 0]
}

test "a job that's passed over is found again by the next shift" {
  survey = pitted_track([(10, 13), (40, 9), (48, 9), (80, 5)])
  found = forecast_on(survey, pit_plan(3, StandingOrder { ..nightly, length: 25 }))
  expect booked_visits(found) == [visit(0, 5, 16), visit(0, 75, 86), visit(1, 35, 54)]
  expect found.counts == [2, 0, 0]
}

test "the pieces of a long job are ranked apart" {
  survey = pitted_track([(10, 5), (20, 5), (30, 5), (40, 13)])
  order = StandingOrder { ..nightly, length: 20 }
  expect booked_visits(forecast_on(survey, pit_plan(4, order)))
    == [visit(0, 25, 45), visit(1, 5, 25)]
}

test "the rest of a job that was cut isn't carried forward" {
  // The first shift leaves 50..56. The next finds only sleeper 50 due, and cuts its margin afresh.
  order = StandingOrder { ..nightly, length: 6, rest: 9 }
  expect booked_visits(forecast_on(pitted_track([(49, 20), (50, 20)]), pit_plan(2, order)))
    == [visit(0, 44, 50), visit(1, 45, 51)]
}

test "sleepers on a bridge count toward a shift's length" {
  var survey = pitted_track([(30, 13), (80, 9)])
  for at in 32..60 { survey[at].is_on_bridge = true }
  (length, second_day) = each((21, 1), (22, 0))
  order = StandingOrder { ..nightly, triggers: [], length }
  expect booked_visits(forecast_on(survey, pit_plan(2, order)))
    == [visit(0, 25, 36), visit(second_day, 75, 86)]
}

test "a sleeper rests after a dated visit, and after a booked one" {
  survey = pitted_track([(50, 20)])
  visits = [visit(0, 40, 60, 5_000)]
  order = StandingOrder { ..nightly, lift_limit: 5_000, rest: 2 }
  found = forecast_on(survey, pit_plan(10, order, visits))
  expect booked_visits(found) == [3, 6, 9].map(day => visit(day, 45, 56, 5_000))
  expect found.lives == [Life { days: 0, ending: :ineffective }]
  expect booked_lives(found) == [(0, :ineffective), (3, :reworked), (1, :holding)]
  expect found.counts == [1, 1, 1, 1, 1, 1, 0, 0, 0, 0]

  unrested = forecast_on(survey, pit_plan(10, StandingOrder { ..order, rest: 0 }, visits))
  expect booked_visits(unrested) == [1, 2, 3].map(day => visit(day, 45, 56, 5_000))
}

test "a sleeper that has had no visit isn't resting, however long the rest" {
  order = StandingOrder { ..nightly, lift_limit: 0, rest: 1 << 56 }
  later = [visit(2, 40, 60)]
  expect booked_visits(forecast_on(pitted_track([(50, 20)]), pit_plan(5, order, later)))
    == [visit(0, 45, 56, 0)]
}

test "a repair that was made before the forecast gives no rest" {
  var track = Track(Design {}, pitted_track([(50, 20)]))
  track.repair(repair_of(40, 60, 5_000))
  order = StandingOrder { ..nightly, triggers: [], rest: 100 }
  plan = quiet_plan(1, [], [pit_limit(0)], order)
  found = forecast(track, plan)
  expect booked_visits(found) == [visit(0, 45, 56)]
  expect found.counts == [0] and found.reports[0].profile[50].height == 0
}

test "a dip on a bridge is booked after every rest, if its margin reaches the stone" {
  var survey = pitted_track([(46, 9), (57, 9)])
  for at in 40..60 { survey[at].is_on_bridge = true }
  found = forecast_on(survey, pit_plan(4, StandingOrder { ..nightly, margin: 4, rest: 2 }))
  expect booked_visits(found) == [visit(0, 53, 62), visit(3, 53, 62)]
  expect booked_lives(found) == [(0, :ineffective), (0, :ineffective)]
  expect found.reports[0].profile.map(one => one.height) == survey.map(one => one.height)
  expect found.counts == [2, 2, 2, 2]
}

test "a life is judged after the shift, and a dated visit uses none of its length" {
  // The dated visit only repacks. Sleeper 60 is left due, and its margin takes in 59.
  survey = pitted_track([(59, 20), (60, 20)])
  visits = [visit(0, 0, 60, 0)]
  expect forecast_on(survey, pit_plan(1, StandingOrder { ..nightly, first_day: 1 }, visits)).lives
    == [Life { days: 0, ending: :ineffective }]
  found = forecast_on(survey, pit_plan(1, StandingOrder { ..nightly, length: 11 }, visits))
  expect booked_visits(found) == [visit(0, 55, 66)]
  expect found.lives == [Life { days: 1, ending: :holding }]
}

test "booked and dated visits rework each other" {
  visits = [visit(5, 45, 51), visit(0, 52, 58)]
  order = StandingOrder { ..nightly, first_day: 2 }
  found = forecast_on(pitted_track([(50, 5)]), pit_plan(8, order, visits))
  expect found.lives == [Life { days: 3, ending: :holding }, Life { days: 2, ending: :reworked }]
  expect found.booked
    == [Booking { visit: visit(2, 45, 56), life: Life { days: 3, ending: :reworked } }]
}

test "track that gives way under an order says when" {
  var survey = level_track(9)
  for edit sleeper in survey { sleeper.height = -9_999_999_900 }

  // Repacking loosens the stone, so it gives way well before the day 24 of a plan with no order.
  order = StandingOrder { ..nightly, triggers: [Trigger { defect: :gap, size: 0 }], first_day: 5 }
  expect forecast_on(survey, Plan { ..mixed_plan(30), order }) fails :gave_way(Collapse {
    day: 5,
    sleeper: 0,
  })

  expect forecast_on(survey, Plan { ..mixed_plan(5), order }) succeeds
}

test "an order books just what following it by hand does" (seed: u64) {
  var rng = random.new(seed)
  design = any_design(edit rng)
  survey = any_survey(edit rng, rng.below(30))
  plan = any_ordered_plan(edit rng, survey.size)
  (profiles, booked) = follow_by_hand(PlainTrack(design, survey), plan)
  found = forecast(Track(design, survey), plan)
  expect booked_visits(found) == booked
  for one in found.reports { expect one.profile == profiles[one.days] }
}

test "the booked visits, dated by hand, give the same reports, lives and counts" (seed: u64) {
  var rng = random.new(seed)
  design = Design { ..any_design(edit rng), step: each(0, 200) }
  track = Track(design, any_survey(edit rng, 24))
  plan = any_ordered_plan(edit rng, 24)
  found = forecast(track, plan)
  lives = found.lives + found.booked.map(one => one.life)
  expect forecast(track, Plan { ..plan, visits: plan.visits + booked_visits(found), order: none })
    == Forecast { ..found, lives, booked: [] }
}
