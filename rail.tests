import random
import ./plain { any_design, any_survey }
import ./samples { dipped_track, level_track }
import ./settle { sink_stone }

fn settled(survey: [Sleeper], take owed: List<F64>, design: Design = Design {}) -> List<Sleeper> {
  var sleepers = copy survey, so_far: List<Size> = List.filled(survey.size, 0)
  sink_stone(edit sleepers, edit owed, edit so_far)
  sag_rail(design, Rail(survey), so_far, edit sleepers)
  sleepers
}

// Settles the stone under the sleepers within `reach` of number 50.
fn over_hollow(reach: Size, depth: F64) -> List<Sleeper> {
  owed = List.filled_by(101, at => if (at - 50).abs() <= reach { depth } else { 0.0 })
  settled(level_track(101), owed)
}

test "any rail follows even settlement, and keeps its shape" {
  survey = dipped_track(each(0, 1, 2, 3, 30), 4_000)
  design = each(Design {}, Design { spacing: 200, rigidity: 40_000, weight: 1 })
  expect settled(survey, List.filled(survey.size, 700.0), design)
    == survey.map(sleeper => Sleeper { ..sleeper, height: sleeper.height - 700 })
}

test "the rail spans a short hollow, sagging as a beam with built-in ends does" {
  // The textbook's wL⁴/384EI, for a span of 11 sleepers, is 2.32 mm.
  middle = over_hollow(4, 10_000.0)[50]
  expect -2_550 < middle.height < -2_300
  expect middle.stone_level() == -10_000
  expect over_hollow(0, 10_000.0)[50].gap > 9_980
}

test "the sag over a hollow goes as the weight and the spacing cubed, over the rigidity" {
  // Each of these sags twice as far as the default design.
  design = each(Design { weight: 3_600 }, Design { rigidity: 3_200 }, Design { spacing: 756 })
  owed = List.filled_by(101, at => if (at - 50).abs() <= 4 { 10_000.0 } else { 0.0 })
  ratio = F64(settled(level_track(101), owed, design)[50].height)
    / F64(over_hollow(4, 10_000.0)[50].height)
  expect 1.9 < ratio < 2.1
}

// How hard the bent rail holds a sleeper up, in units of its `bending`. That's the slope of its
// energy, which is half the sum of the squares of its bends.
fn holding_force(sags: [Int], at: Size) -> Int {
  var up = copy sags, down = copy sags, change = 0
  up[at] -= 1
  down[at] += 1
  for i in 1..sags.size - 1 {
    change += (down[i - 1] - 2 * down[i] + down[i + 1]).pow(2)
    change -= (up[i - 1] - 2 * up[i] + up[i + 1]).pow(2)
  }

  change / 4
}

test "a sleeper drops just far enough to be held, even at an end" (shape: List<i16>, weight: u16) {
  for at in 0..shape.size {
    var sags = shape.map(sag => Int(sag))
    drop = free_drop(sags, at, weight)
    expect (drop is none) == (sags.size < 3)
    sags[at] += drop else continue
    expect holding_force(sags, at) >= weight
    sags[at] -= 1
    expect holding_force(sags, at) < weight
  }
}

test "no sleeper is left hanging unless the rail holds its weight" (seed: u64) {
  var rng = random.new(seed)
  design = any_design(edit rng)
  survey = any_survey(edit rng, rng.below(30))
  after = settled(survey, survey.map(_ => 3_000.0 * rng.float()), design)
  sags = List.filled_by(survey.size, at => survey[at].height - after[at].height)
  for at, sleeper in after {
    if sleeper.gap == 0 or sleeper.is_on_bridge { continue }

    // One that has kept up with its stone and its neighbors hangs as the survey found it.
    nearby = sags[max(at - 1, 0)..min(at + 2, sags.size)]
    if sleeper.gap <= survey[at].gap and sags[at] == nearby.max() { continue }
    expect F64(holding_force(sags, at)) * design.bending() >= F64(design.weight) - 1e-6
  }
}

test "a surveyed void follows settled stone for 8 sleepers, and no further" {
  // The rail is so limp that it holds nothing up.
  limp = Design { spacing: 1_000, rigidity: 100, weight: 100_000 }
  survey = level_track(41).map(sleeper => Sleeper { ..sleeper, gap: 5_000 })
  owed = List.filled_by(41, at => if at == 20 { 3_000.0 } else { 0.0 })
  expect settled(survey, owed, limp).map(sleeper => Int(sleeper.height))
    == List.filled_by(41, at => if 12 <= at <= 28 { -3_000 } else { 0 })
}

test "the rail lies in a long hollow, and hangs only at its edges" {
  sleepers = over_hollow(30, 3_000.0)
  expect sleepers[30..71].all(sleeper => sleeper.height == -3_000 and sleeper.gap == 0)
  expect sleepers[20].gap > 2_000 and sleepers[80].gap > 2_000
}

test "a bridge stays where it is, even if the survey found a gap on it" {
  var survey = level_track(9)
  survey[4] = Sleeper { ..survey[4], is_on_bridge: true, gap: 300 }
  expect settled(survey, List.filled(9, 700.0))[4] == survey[4]
}
