import random
import ./plain { any_survey, plain_settlement }
import ./samples { all_squeezes, express, freight, level_track }

// Adds what was counted to `owed` and starts a new count, as a track does.
fn Wear.collect(edit self, edit owed: [F64]) {
  @add_up(Stone {}, edit owed)
  @start_count()
}

// Returns what one express does to each sleeper.
fn owed_for_a_train(edit wear: Wear, size: Size) -> List<F64> {
  var owed = List.filled(size, 0.0)
  _ = wear.count(Design {}, express)
  wear.collect(edit owed)
  owed
}

type Length = height | gap | looseness

fn moved(take sleepers: List<Sleeper>, at: Size, length: Length, by: Int) -> List<Sleeper> {
  match length {
    :height => sleepers[at].height += by
    :gap => sleepers[at].gap += by
    :looseness => sleepers[at].looseness += by
  }

  sleepers
}

test "a train is worked out afresh once any length has moved either way by more than a step" {
  // The second section starts at sleeper 128, and feels a change of height or gap just before it.
  (at, length, sign) = (each(0, 127, 139), each(Length.all), each(1, -1))
  survey = level_track(140).map(sleeper => Sleeper { ..sleeper, gap: 100, looseness: 100 })
  var wear = Wear(survey)
  at_first = owed_for_a_train(edit wear, 140)

  wear.notice(moved(survey, at, length, sign * 50), 50)
  expect owed_for_a_train(edit wear, 140) == at_first

  now = moved(survey, at, length, sign * 51)
  var fresh = Wear(now)
  wear.notice(now, 50)
  found = owed_for_a_train(edit wear, 140)
  expect found != at_first
  for i, owed in owed_for_a_train(edit fresh, 140) { expect (found[i] - owed).abs() < 1e-9 }
}

test "a section feels the ground 17 sleepers past its edge" {
  // The rail spans from the edge to the 17th sleeper. The wheel that presses the edge hardest is
  // over a pit at the 8th, and the force there depends on how far the rail sinks at the 9th.
  (edge, way) = each((127, 1), (128, -1))
  var survey = level_track(160)
  for i in 1..17 { survey[edge + way * i].gap = 1_000_000 }
  survey[edge + way * 8].height = -200_000
  alike = all_squeezes(Design {}, express, survey)[edge]
  survey[edge + way * 17].stiffness = 1_000
  squeeze = all_squeezes(Design {}, express, survey)[edge]
  expect (squeeze - alike).abs() > 1.0

  var wear = Wear(survey)
  expected = plain_settlement(Design {}.stone, survey[edge], squeeze, express.axles)
  expect (owed_for_a_train(edit wear, 160)[edge] / expected - 1.0).abs() < 1e-9
}

test "a count returns the most that the train settles any sleeper, in whichever section" {
  var survey = level_track(300)
  survey[each(5, 150, 295)].looseness = 2_000
  var wear = Wear(survey)
  deepest = owed_for_a_train(edit wear, 300).max()
  for _ in 0..2 { expect wear.count(Design {}, express) == deepest }
}

test "trains of any lengths count and add up just as they do one by one" (seed: u64) {
  var rng = random.new(seed)
  var survey = any_survey(edit rng, 1 + rng.below(140))
  if rng.chance(0.3) {
    survey = survey.map(one => Sleeper { ..one, looseness: rng.below(3) })
  }

  if rng.chance(0.2) {
    survey = survey.map(_ => Sleeper { ..survey[0], looseness: 1_000 })
  }

  var wear = Wear(survey), expected = List.filled(survey.size, 0.0)
  for kind in [express, freight, Train { ..freight, speed: 60 }] {
    squeezes = all_squeezes(Design {}, kind, survey)
    for _ in 0..rng.below(8) {
      axles = rng.below(1 << rng.below(20))
      drops = List.filled_by(survey.size, at => {
        plain_settlement(Stone {}, survey[at], squeezes[at], axles)
      })

      deepest = drops.max() else panic("there's a sleeper")
      expect (wear.count(Design {}, Train { ..kind, axles }) - deepest).abs() <= 1e-6 * deepest
      for at, drop in drops { expected[at] += drop }
    }
  }

  var owed = List.filled(survey.size, 0.0)
  wear.collect(edit owed)
  for at, total in expected { expect (owed[at] - total).abs() <= 1e-6 * (1.0 + total) }
}

test "what's remembered stays bounded when every train has a weight of its own" {
  var wear = Wear(level_track(1)), owed: List<F64> = [0.0]
  for i in 0..3 * max_counted_trains {
    _ = wear.count(Design {}, Train { ..express, axle_load: 17_000 + i })
    if wear.is_full() { wear.collect(edit owed) }
    expect wear.passed.size < max_counted_trains
      and wear.sections[0].rates.size <= 2 * max_counted_trains
  }
}

test "a timetable with one train too many doesn't lose all that's remembered" {
  var wear = Wear(level_track(1)), owed: List<F64> = [0.0]
  for i in 0..257 {
    _ = wear.count(Design {}, Train { ..express, axle_load: 17_000 + i })
    wear.collect(edit owed)
  }

  expect wear.sections[0].rates.size == 257
}

test "as many kinds of axle as fit are remembered, and the latest are among them" (seed: u64) {
  var rng = random.new(seed)
  var wear = Wear(level_track(1)), owed: List<F64> = [0.0], met = Set<Axle>()
  kinds = 1 + rng.below(2_000)
  for _ in 0..8 {
    latest = List.filled_by(rng.below(257), _ => {
      Train { ..express, axles: rng.below(100), axle_load: 17_000 + rng.below(kinds) }
    })

    for train in latest { _ = wear.count(Design {}, train) }
    wear.collect(edit owed)
    axles = latest.map(train => train.axle())
    met.extend(axles)

    remembered = wear.sections[0].rates
    expect remembered.size == min(met.size, 512) and axles.all(axle => remembered.has(axle))
  }
}

test "looking only around a change notices all that looking everywhere does" {
  // The first section sees up to sleeper 144, and the second from 111.
  at = each(0, 110, 111, 144, 145, 159)
  survey = level_track(160)
  now = moved(survey, at, :height, -51)
  var near = Wear(survey), everywhere = Wear(survey)
  near.notice_within(Stretch { start: at, end: at + 1 }, now, 50)
  everywhere.notice(now, 50)
  expect near == everywhere
}
