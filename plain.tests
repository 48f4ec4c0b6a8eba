// A slow, plain version of the track, which remembers no rates and isn't cut into sections. It
// shares the physics with the real one, so it only checks how that's put together.

import random
import ./design { Design, Stone }
import ./limits { Defect, Limit, Trigger }
import ./rail { Rail, sag_rail }
import ./samples { all_squeezes }
import ./settle { firm_rate, settlement, sink_stone }
import ./shift { StandingOrder }
import ./survey { Sleeper, Stretch }
import ./tamper { Repair, tamp }
import ./wheels { Train }

pub data PlainTrack {
  design: Design,
  sleepers: List<Sleeper>,
  rail: Rail,
  owed: List<F64>,
  settled: List<Size>,
}

pub fn PlainTrack.new(design: Design, survey: [Sleeper]) -> PlainTrack {
  PlainTrack {
    design,
    sleepers: survey,
    rail: Rail(survey),
    owed: List.filled(survey.size, 0.0),
    settled: List.filled(survey.size, 0),
  }
}

// What one train does to one sleeper, if each axle presses the ground down by `squeeze`.
pub fn plain_settlement(stone: Stone, sleeper: Sleeper, squeeze: F64, axles: Size) -> F64 {
  settlement(stone, sleeper.looseness, firm_rate(stone, sleeper, squeeze), axles)
}

// Bends the whole rail afresh for the train.
pub fn PlainTrack.run(edit self, train: Train) {
  for at, squeeze in all_squeezes(@design, train, @sleepers) {
    @owed[at] += plain_settlement(@design.stone, @sleepers[at], squeeze, train.axles)
  }

  sink_stone(edit @sleepers, edit @owed, edit @settled)
  sag_rail(@design, @rail, @settled, edit @sleepers)
}

pub fn PlainTrack.repair(edit self, repair: Repair) {
  tamp(@design.stone, repair, edit @sleepers)
  for at, sleeper in @sleepers {
    if repair.stretch.has(at) and not sleeper.is_on_bridge { @rail.voids[at] = 0 }
  }
}

// A design that works out every train, with stone so weak that each one shows.
pub fn any_design(edit rng: random.Rng) -> Design {
  Design {
    spacing: 450 + rng.below(400),
    rigidity: 2_000 + rng.below(8_000),
    weight: 1_000 + rng.below(2_000),
    stone: Stone {
      rate: 100_000.0 + 400_000.0 * rng.float(),
      exponent: 1.0 + 2.0 * rng.float(),
      loose_boost: 2.0 * rng.float(),
      disturbance: rng.below(2_000),
      memory: rng.below(101),
    },
    step: 0,
  }
}

pub fn any_survey(edit rng: random.Rng, size: Size) -> List<Sleeper> {
  List.filled_by(size, _ => Sleeper {
    height: rng.below(2_000),
    stiffness: 15_000 + rng.below(60_000),
    is_on_bridge: rng.chance(0.05),
    gap: if rng.chance(0.2) { rng.below(2_000) } else { 0 },
    looseness: if rng.chance(0.2) { rng.below(2_000) } else { 0 },
  })
}

pub fn any_repair(edit rng: random.Rng, track_size: Size) -> Repair {
  (one, other) = (rng.below(track_size + 1), rng.below(track_size + 1))
  stretch = Stretch { start: min(one, other), end: max(one, other) }
  Repair { stretch, lift_limit: rng.below(3_000), chord: rng.below(12) }
}

pub fn any_defect(edit rng: random.Rng) -> Defect {
  reach = 1 + rng.below(3)
  match rng.below(3) {
    0 => :dip(reach)
    1 => :hump(reach)
    else => :gap
  }
}

// There are few speeds, so that they often tie, and they include both ends of the range.
pub fn any_limit(edit rng: random.Rng) -> Limit {
  Limit {
    defect: any_defect(edit rng),
    size: rng.below(1_500),
    speed: 500 * rng.below(3),
    clearance: if rng.chance(0.5) { 0 } else { rng.below(15) },
  }
}

pub fn any_order(edit rng: random.Rng) -> StandingOrder {
  StandingOrder {
    triggers: List.filled_by(rng.below(3), _ => Trigger {
      defect: any_defect(edit rng),
      size: rng.below(1_200),
    }),
    first_day: rng.below(4),
    interval: 1 + rng.below(3),
    length: 1 + rng.below(12),
    margin: rng.below(3),
    rest: rng.below(4),
    lift_limit: rng.below(3_000),
    chord: rng.below(12),
  }
}

// Books a shift by the five steps of its rule, one after another. `made` is every visit so far.
pub fn plain_shift(
  order: StandingOrder,
  day: Size,
  sleepers: [Sleeper],
  limits: [Limit],
  made: [(Size, Stretch)],
) -> List<Stretch> {
  speeds = plain_speeds(sleepers, without_clearances(limits))
  due = List.filled_by(sleepers.size, at => at).filter(at => {
    is_triggered = order.triggers.any(row => measure(row.defect, sleepers, at) >= F64(row.size))
    is_resting = made.any(((when, stretch)) => stretch.has(at) and when >= day - order.rest)
    (is_triggered or speeds[at] != unrestricted) and not is_resting
  })

  var joined = List<Stretch>()
  for at in due {
    (start, end) = (max(at - order.margin, 0), min(at + order.margin + 1, sleepers.size))
    if edit joined.last() is some(last) and start <= last.end {
      last.end = end
    } else {
      joined.push(Stretch { start, end })
    }
  }

  var ranked = List<(Int, Size, Size)>()
  for whole in joined {
    for start in whole.start..whole.end by order.length {
      end = min(start + order.length, whole.end)
      lowest = due.filter(at => start <= at < end).map(at => speeds[at]).min() else continue
      if not sleepers[start..end].all(one => one.is_on_bridge) { ranked.push((lowest, start, end)) }
    }
  }

  var booked = List<Stretch>()
  for (_, start, end) in ranked.sorted() {
    if booked.sum(one => one.end - one.start) + end - start <= order.length {
      booked.push(Stretch { start, end })
    }
  }

  booked
}

pub fn without_clearances(limits: [Limit]) -> List<Limit> {
  limits.map(row => Limit { ..row, clearance: 0 })
}

pub const unrestricted = Int.max_value()

// Each sleeper looks along the whole track for a defect that's within a row's clearance of it.
pub fn plain_speeds(sleepers: [Sleeper], limits: [Limit]) -> List<Int> {
  places = List.filled_by(sleepers.size, at => at)
  places.map(at => {
    rows = limits.filter(row => places.any(near => {
      (near - at).abs() <= row.clearance and measure(row.defect, sleepers, near) >= F64(row.size)
    }))

    rows.map(row => Int(row.speed)).min() else unrestricted
  })
}

fn measure(defect: Defect, sleepers: [Sleeper], at: Size) -> F64 {
  match defect {
    :dip(reach) => {
      span = min(reach, min(at, sleepers.size - 1 - at))
      F64(sleepers[at - span].height + sleepers[at + span].height) / 2.0 - F64(sleepers[at].height)
    }
    :hump(reach) => -measure(:dip(reach), sleepers, at)
    :gap => F64(sleepers[at].gap)
  }
}
