import random

test "the total is that of the trains one by one, however long they are" (seed: u64) {
  // These reach both sides of where the series stops being used.
  var rng = random.new(seed)
  stone = Stone { loose_boost: [0.0, 2.0, 20.0, 1_000.0][rng.below(4)] }
  (looseness, rate) = (rng.below(1 << rng.below(14)), 0.01 * rng.float())
  longest = 1 << rng.below(16)

  var lengths = Lengths(), expected = 0.0, all_axles = 0
  for _ in 0..rng.below(20) {
    (axles, times) = (rng.below(longest), 1 + rng.below(5))
    lengths.add(axles, times)
    expected += F64(times) * settlement(stone, looseness, rate, axles)
    all_axles += times * axles
  }

  expect lengths.axles() == F64(all_axles)
  expect (lengths.total_settlement(stone, looseness, rate) - expected).abs() <= 1e-13 * expected
}

test "so it is on any stone, under the longest train that there can be" (
  stone: Stone,
  looseness: Looseness,
  rate: u16,
) {
  var lengths = Lengths()
  lengths.add(1 << 56, 1)
  expected = settlement(stone, looseness, F64(rate), 1 << 56)
  expect (lengths.total_settlement(stone, looseness, F64(rate)) - expected).abs()
    <= 1e-13 * expected
}
