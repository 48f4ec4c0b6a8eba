import random
import ./limits { Defect }
import ./plain { any_limit, any_order, any_survey, plain_shift }
import ./samples { nightly, pit_limit, pit_limits, pitted_track }

fn booked_by(
  order: StandingOrder,
  survey: [Sleeper],
  resting_at: [Int] = [],
  limits: [Limit] = pit_limits,
) -> List<(Size, Size)> {
  resting = List.filled_by(survey.size, at => resting_at.has(at))
  order.book(survey, limits, resting).map(stretch => (stretch.start, stretch.end))
}

test "stretches that touch make one job, and those a sleeper apart don't" {
  expect booked_by(nightly, pitted_track([(30, 5), (41, 5), (53, 5)])) == [(25, 47), (48, 59)]
}

test "a margin goes as far as the track does, and may be 0" {
  survey = pitted_track([(2, 5), (97, 5)])
  expect booked_by(nightly, survey) == [(0, 8), (92, 100)]
  expect booked_by(StandingOrder { ..nightly, margin: 0 }, survey) == [(2, 3), (97, 98)]
  expect booked_by(StandingOrder { ..nightly, margin: 1 << 56, length: 1 << 56 }, survey)
    == [(0, 100)]
}

test "a trigger of each kind makes a sleeper due, and so does a restriction with no trigger" {
  var survey = pitted_track([(10, 4), (30, -4), (70, 8)])
  survey[50].gap = 4_000
  (defect, found) = each((Defect.dip(1), 10), (Defect.hump(1), 30), (Defect.gap, 50))
  order = StandingOrder { ..nightly, triggers: [Trigger { defect, size: 4_000 }], margin: 1 }
  expect booked_by(order, survey)[1..] == [(found - 1, found + 2)]
  expect booked_by(StandingOrder { ..order, triggers: [] }, survey) == [(69, 72)]
}

test "a resting sleeper isn't due and doesn't rank its job, but a margin may cover it" {
  survey = pitted_track([(10, 5), (13, 13), (50, 9), (80, 13)])
  expect booked_by(nightly, survey, [13, 80]) == [(45, 56), (5, 16)]
}

test "a long job is cut from its start, and a piece with nothing due is dropped" {
  // The pieces of 45..56 are 45..49, 49..53 and 53..56.
  expect booked_by(StandingOrder { ..nightly, length: 4 }, pitted_track([(50, 5)])) == [(49, 53)]
}

test "a job that's wholly on a bridge is dropped, and one with a sleeper off it isn't" {
  var survey = pitted_track([(46, 9), (55, 9)])
  for at in 40..60 { survey[at].is_on_bridge = true }
  expect booked_by(StandingOrder { ..nightly, margin: 4 }, survey) == []
  expect booked_by(StandingOrder { ..nightly, margin: 5, length: 11 }, survey) == [(52, 61)]
}

test "the slowest job comes first, and one that needs no restriction comes after the fastest" {
  limits = [
    Limit { defect: :dip(1), size: 8_000, speed: 1_000 },
    Limit { defect: :dip(1), size: 12_000, speed: 0 },
  ]

  survey = pitted_track([(10, 5), (30, 9), (50, 13), (70, 9), (90, 5)])
  expect booked_by(nightly, survey, [], limits).map(((start, _)) => start) == [45, 25, 65, 5, 85]
}

test "a job that doesn't fit is passed over, and a later one may just fit" {
  survey = pitted_track([(10, 13), (40, 9), (48, 9), (80, 5)])
  expect booked_by(StandingOrder { ..nightly, length: 22 }, survey) == [(5, 16), (75, 86)]
  expect booked_by(StandingOrder { ..nightly, length: 21 }, survey) == [(5, 16)]
}

test "a clearance makes no sleeper due, even if its defect is resting" {
  survey = pitted_track([(50, 9)])
  expect booked_by(nightly, survey, [], [pit_limit(10)]) == [(45, 56)]
  expect booked_by(nightly, survey, [50], [pit_limit(10)]) == []
}

test "a job in a slower defect's clearance keeps its own rank" {
  limits = [pit_limit(0), Limit { ..pit_limits[1], clearance: 25 }]
  survey = pitted_track([(10, 9), (50, 5), (70, 13)])
  expect booked_by(nightly, survey, [], limits) == [(65, 76), (5, 16), (45, 56)]
}

test "an empty track has no jobs" { expect booked_by(nightly, []) == [] }

test "a shift books what the plain version does" (seed: u64) {
  var rng = random.new(seed)
  survey = any_survey(edit rng, rng.below(60))
    .map(sleeper => Sleeper { ..sleeper, is_on_bridge: rng.chance(0.3) })
  limits = List.filled_by(rng.below(4), _ => any_limit(edit rng))
  order = any_order(edit rng)
  visited = List
    .filled_by(survey.size, at => Stretch { start: at, end: at + 1 })
    .filter(_ => rng.chance(0.3))
  resting = List.filled_by(survey.size, at => visited.any(stretch => stretch.has(at)))
  expect order.book(survey, limits, resting)
    == plain_shift(order, 0, survey, limits, visited.map(stretch => (0, stretch)))
}
