import math { pi }
import random
import ./plain { any_design, any_survey }
import ./samples { all_squeezes, dipped_track, express, level_track, sleepers_at }

fn forces(train: Train, sleepers: [Sleeper]) -> List<F64> {
  wheel_forces(Design {}, train.axle(), sleepers, padded_seats(sleepers))
}

const standing_force = 83_385.0  // Half of the express's 17 tonnes.

test "a steady gradient is pressed evenly, right to its ends" {
  slope = sleepers_at(List.filled_by(each(1, 2, 40), at => 900_000_000 + at * 15_000))
  expect forces(express, slope).all(force => (force - standing_force).abs() < 0.01)

  // The middle one of three sleepers carries 45.6% of the wheel, at 60 newtons a micrometer.
  expect all_squeezes(Design {}, express, slope).all(squeeze => (squeeze - 633.4).abs() < 0.1)
}

test "a wheel hits a dip harder, by its mass times the square of its speed" {
  // 108 km/h is 50 sleepers a second, so a turn of 2 mm is 5 m/s², on 900 kg.
  kink = sleepers_at([0, 0, 0, -1_000, 0, 0, 0])
  (speed, extra) = each((0, 0.0), (108, 4_500.0), (216, 18_000.0))
  found = forces(Train { ..express, speed }, kink)
  expect (found[3] - standing_force - extra).abs() < 0.01
  expect (found[2] - standing_force + extra / 2.0).abs() < 0.01
}

test "a wheel hits a kink harder where the sleepers are closer" {
  // At 108 km/h these are 100, 50 and 30 sleepers a second.
  kink = sleepers_at([0, 0, 0, -1_000, 0, 0, 0])
  (spacing, unsprung_mass, extra) =
    each((300, 1_800, 18_000.0), (600, 900, 2_250.0), (1_000, 1_800, 1_620.0))

  train = Train { ..express, speed: 108, unsprung_mass }
  found = wheel_forces(Design { spacing }, train.axle(), kink, padded_seats(kink))
  expect (found[3] - standing_force - extra).abs() < 0.01
}

// In newtons per micrometer, worked out from meters.
fn plain_bending(design: Design) -> F64 {
  meters = F64(design.spacing) / 1_000.0
  1_000.0 * F64(design.rigidity) / (meters * meters * meters) / 1e6
}

test "a rail of any design spreads a standing wheel as far as the textbook says" {
  // Weitsman's answer again, but from the planner's units.
  design = Design { spacing: each(450, 600, 750), rigidity: each(4_000, 12_000) }
  stiffness = each(10_000, 30_000)
  spring = F64(stiffness) / 1_000.0
  beta = (spring / (4.0 * plain_bending(design))).pow(0.25)
  expected = standing_force * beta / (2.0 * spring) / (pi / 2.0).tanh()

  track = List.filled(3, Sleeper { height: 0, stiffness })
  expect (all_squeezes(design, express, track)[1] / expected - 1.0).abs() < 0.02
}

test "a gap that a survey of heights can't see is a dip to a wheel, and loads its neighbors" {
  var track = level_track(41)
  track[20].gap = 5_000
  expect forces(express, track)[20] > standing_force + 1_000.0

  squeezes = all_squeezes(Design {}, express, track)
  expect squeezes[20] == 0.0
  expect squeezes[19] > 1.2 * squeezes[0] and squeezes[21] > 1.2 * squeezes[0]
}

test "a wheel that's thrown off a hump doesn't pull the ground up" {
  hump = sleepers_at([0, 0, 0, 30_000, 0, 0, 0])
  expect forces(express, hump)[3] < 0.0
  expect all_squeezes(Design {}, express, hump).all(squeeze => squeeze >= 0.0)
}

test "a cliff in the survey is more than a rail can take" {
  cliff = sleepers_at([0, 0, 0, 5_000_000, 5_000_000])
  expect all_squeezes(Design {}, express, cliff) fails GaveWay { sleeper: 2 }
}

test "a rail breaks at ten meganewtons" {
  // At 108 km/h a kink adds 4.5 newtons for each micrometer of its depth, so that's 2,203,692.
  train = Train { ..express, speed: 108 }
  expect all_squeezes(Design {}, train, sleepers_at([0, -2_203_600, 0])) succeeds
  expect all_squeezes(Design {}, train, sleepers_at([0, -2_203_800, 0])) fails GaveWay {
    sleeper: 1,
  }
}

test "the bottom of a dip is pressed hardest" {
  squeezes = all_squeezes(Design {}, express, dipped_track(41, 5_000))
  expect squeezes.find_max_by(squeeze => squeeze) == 20
}

test "the search ends when a stiff rail rests on a few sleepers among deep gaps" {
  stiffness = [
    65_535, 6_021_541, 2_050, 2_973_472, 1_559_047, 9_767_282, 64_776, 6_238_286, 6_123_343,
  ]
  gaps = [902_679, 791_341, 514, 952_546, 571_479, 999_999, 1, 999_999, 161]
  track = List.filled_by(9, at => Sleeper { height: 0, stiffness: stiffness[at], gap: gaps[at] })
  train = Train { ..express, axle_load: 11_324 }
  expect all_squeezes(Design { spacing: 329, rigidity: 18_770 }, train, track)[6] > 0.0
}

test "a stretch is pressed the same when the track is cut off beyond its influence" (seed: u64) {
  // Soft ground and deep gaps spread a wheel's load furthest.
  var rng = random.new(seed)
  design = Design { rigidity: 100 + rng.below(39_900) }
  share_hanging = rng.float()
  track = List.filled_by(2 * influence + 13, _ => Sleeper {
    height: rng.below(2_000),
    stiffness: 1_000 + rng.below(60_000),
    gap: if rng.chance(share_hanging) { rng.below(30_000) } else { 0 },
  })

  whole = all_squeezes(design, express, track)
  stretch = Stretch { start: influence, end: influence + 3 }
  for i, squeeze in peak_squeezes(design, express.axle(), track[5..track.size - 5], stretch) {
    expect (squeeze - whole[5 + influence + i]).abs() < 0.01
  }
}

// Puts the wheel on each sleeper in turn, with a new rail and seats that are looked up one by one.
fn plain_squeezes(design: Design, train: Train, sleepers: [Sleeper]) -> List<F64> {
  sinking = List.filled_by(sleepers.size, at => {
    pressed(design, sleepers, at, 9.81 * F64(train.axle_load) / 2.0)[reach]
  })

  seconds_apart = F64(design.spacing) / 1_000.0 / (F64(train.speed) / 3.6)
  path = List.filled_by(sleepers.size, at => (F64(sleepers[at].height) - sinking[at]) / 1e6)
  var peaks = List.filled(sleepers.size, 0.0)
  for wheel in 0..sleepers.size {
    var acceleration = 0.0
    if 0 < wheel < sleepers.size - 1 {
      (arriving, leaving) = (path[wheel] - path[wheel - 1], path[wheel + 1] - path[wheel])
      acceleration = (leaving - arriving) / seconds_apart / seconds_apart
    }

    force = (9.81 * F64(train.axle_load) + F64(train.unsprung_mass) * acceleration) / 2.0
    if force <= 0.0 { continue }
    shape = pressed(design, sleepers, wheel, force)
    for at in max(wheel - reach, 0)..min(wheel + reach + 1, sleepers.size) {
      peaks[at] = max(peaks[at], shape[at - wheel + reach] - F64(sleepers[at].gap))
    }
  }

  peaks
}

fn pressed(design: Design, sleepers: [Sleeper], wheel: Size, force: F64) -> [F64; width] {
  var rail = Beam(plain_bending(design)), seats = List<Seat>()
  for at in wheel - reach..=wheel + reach {
    sleeper = sleepers[at.clamp(0, sleepers.size - 1)]
    seats.push(Seat { stiffness: F64(sleeper.stiffness) / 1_000.0, gap: F64(sleeper.gap) })
  }

  rail.press(seats, force)
}

test "any wheel on any design presses the ground as a plain working in SI units does" (seed: u64) {
  var rng = random.new(seed)
  design = any_design(edit rng)
  track = any_survey(edit rng, rng.below(30))
  unsprung_mass = 20 + rng.below(3_500)
  axle_load = unsprung_mass + rng.below(30_000)
  train = Train { axles: 1, axle_load, unsprung_mass, speed: 1 + rng.below(350) }

  found = all_squeezes(design, train, track)
  expect found.size == track.size
  for at, squeeze in plain_squeezes(design, train, track) {
    expect (found[at] - squeeze).abs() < 0.01
  }
}
