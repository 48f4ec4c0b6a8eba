import math { pi }
import random

const ordinary_bending = 29.6  // A 60 kg rail, on sleepers 600 mm apart.
const wheel = 100_000.0

fn even_seats(stiffness: F64) -> List<Seat> { List.filled(width, Seat { stiffness, gap: 0.0 }) }

fn loads_on(seats: [Seat], shape: Deflections) -> List<F64> {
  List.filled_by(width, i => seats[i].stiffness * seats[i].squeeze(shape[i]))
}

fn ordinary_loads(seats: [Seat]) -> List<F64> {
  var beam = Beam(ordinary_bending)
  loads_on(seats, beam.press(seats, wheel))
}

test "on even ground the rail sinks as far as the textbook says" {
  // Weitsman's answer, for a beam on a continuous bed that can't pull.
  stiffness = each(2.0, 5.0, 20.0, 60.0)
  beta = (stiffness / (4.0 * ordinary_bending)).pow(0.25)
  expected = wheel * beta / (2.0 * stiffness) / (pi / 2.0).tanh()

  var beam = Beam(ordinary_bending)
  expect (beam.press(even_seats(stiffness), wheel)[reach] / expected - 1.0).abs() < 0.02
}

test "a hanging sleeper's load goes to its neighbors" {
  var seats = even_seats(60.0)
  before = ordinary_loads(seats)
  seats[reach].gap = 5_000.0
  after = ordinary_loads(seats)

  // At first three sleepers carry the wheel, and each half of the rail is a cantilever.
  side = wheel / (3.0 + 60.0 / (3.0 * ordinary_bending))
  expect (before[reach - 1] - side).abs() < 0.01 and (before[reach + 1] - side).abs() < 0.01
  expect after[reach] == 0.0 and after[reach - 1] > 49_000.0 and after[reach + 1] > 49_000.0
}

test "a small gap closes under the wheel, and its sleeper carries less" {
  var seats = even_seats(60.0)
  before = ordinary_loads(seats)
  seats[reach].gap = 500.0
  expect 0.0 < ordinary_loads(seats)[reach] < before[reach] - 5_000.0
}

// Checks the answer by statics alone: the loads add up to the wheel's, and at each sleeper the rail
// is bent by just the moment of the forces to one side. Only one shape does both.
fn expect_balanced(seats: [Seat], bending: F64, force: F64, shape: Deflections) {
  loads = loads_on(seats, shape)

  // These are written out, so that a looser `faint` or `tolerances` can't widen its own test.
  slack = 0.0001 * force
    + seats.sum(seat => seat.stiffness) * 0.001
    + F64(width) * 1e-9 * bending * (seats.map(seat => seat.gap).max() else 0.0)
  expect (loads.sum() - force).abs() <= slack

  var shear = 0.0, moments: List<F64> = [0.0]
  for i in 0..width - 1 {
    shear += loads[i] - if i == reach { force } else { 0.0 }
    moments.push(moments[i] + shear)
  }

  for i in 1..width - 1 {
    curvature = shape[i - 1] - 2.0 * shape[i] + shape[i + 1]
    moment = (moments[i - 1] + 4.0 * moments[i] + moments[i + 1]) / 6.0
    expect (bending * curvature + moment).abs() <= F64(width) * slack
  }
}

// Draws a number from `low` to `high`, as likely in any decade as in another.
fn any_scale(edit rng: random.Rng, low: F64, high: F64) -> F64 {
  low * (high / low).pow(rng.float())
}

fn expect_random_wheels_balanced(seed: u64) {
  var rng = random.new(seed)
  bending = any_scale(edit rng, 0.1, 5_000.0)
  var beam = Beam(bending)
  for _ in 0..40 {
    deepest = any_scale(edit rng, 1.0, 1_000_000.0)
    share_hanging = rng.float()
    seats = List.filled_by(width, _ => Seat {
      stiffness: any_scale(edit rng, 1.0, 10_000.0),
      gap: if rng.chance(share_hanging) { (deepest * rng.float()).floor() } else { 0.0 },
    })

    force = any_scale(edit rng, 1e-12, 10_000_000.0)  // A wheel may be about to leave the rail.
    expect_balanced(seats, bending, force, beam.press(seats, force))
  }
}

test "no load is lost, over the whole range of rails, wheels, ground and gaps" (seed: u64) {
  expect_random_wheels_balanced(seed)
}

test "wheels that once sent the search in circles are balanced" {
  expect_random_wheels_balanced(each(4_332_269_829_150_585_197, 7_886_381_503_615_145_975))
}
