import ./plain { plain_settlement }
import ./samples { level_track }

test "settlement goes as a power of the squeeze, and is faster in loose stone" {
  firm = level_track(1)[0]
  (sleeper, squeeze, expected) = each(
    (firm, 1_000.0, 0.003),
    (firm, 4_000.0, 0.096),
    (firm, 0.0, 0.0),
    (Sleeper { ..firm, looseness: 2_000 }, 1_000.0, 0.122_996_310_074),  // 0.123 at first.
    (Sleeper { ..firm, is_on_bridge: true }, 1_000.0, 0.0),
  )

  expect (plain_settlement(Stone {}, sleeper, squeeze, 1) - expected).abs() < 1e-12
}

test "a fitted stone's own constants are used" {
  // 500 × 2³ × (1 + 4 × 0.5) is 12,000 micrometers for a million axles, as the first arrives.
  stone = Stone { rate: 500.0, exponent: 3.0, loose_boost: 4.0 }
  sleeper = Sleeper { ..level_track(1)[0], looseness: 500 }
  expect (plain_settlement(stone, sleeper, 2_000.0, 1) - 0.011_999_904_001).abs() < 1e-12
}

test "stone with any constants settles no less than firm stone, and at most its looseness more" (
  stone: Stone,
  sleeper: Sleeper,
  squeeze: u16,
  axles: Size,
) {
  firm = plain_settlement(stone, Sleeper { ..sleeper, looseness: 0 }, F64(squeeze), axles)
  rounding = 1e-12 * (1.0 + firm + F64(sleeper.looseness))
  quick = plain_settlement(stone, sleeper, F64(squeeze), axles) - firm
  expect -rounding <= quick <= F64(sleeper.looseness) + rounding
}

test "settling uses up looseness, and keeps what's less than a micrometer for later" {
  var sleepers = level_track(2), owed: List<F64> = [30.25, 0.5], so_far: List<Size> = [7, 7]
  for edit sleeper in sleepers { sleeper.looseness = 20 }
  sink_stone(edit sleepers, edit owed, edit so_far)
  expect sleepers.map(sleeper => (sleeper.gap, sleeper.looseness)) == [(30, 0), (0, 20)]
  expect owed == [0.25, 0.5] and so_far == [37, 7]
}

test "stone that would leave the range gives way, and nothing moves" {
  (height, drop) = each((0, 1_000_001.0), (0, F64.infinity()), (5 - max_height, 6.0))
  var sleepers = level_track(2), owed: List<F64> = [3.0, drop], so_far: List<Size> = [0, 0]
  sleepers[1].height = height
  expect sink_stone(edit sleepers, edit owed, edit so_far) fails GaveWay { sleeper: 1 }
  expect sleepers[0].gap == 0 and so_far == [0, 0]
}

test "a gap that's already there counts toward the deepest that there can be" {
  var sleepers = level_track(1), owed: List<F64> = [10.0], so_far: List<Size> = [0]
  sleepers[0].gap = max_depth - 10
  sink_stone(edit sleepers, edit owed, edit so_far)
  owed[0] = 1.0
  expect sink_stone(edit sleepers, edit owed, edit so_far) fails GaveWay { sleeper: 0 }
}
