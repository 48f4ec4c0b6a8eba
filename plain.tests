// A slow, plain version of the track, which remembers no rates and isn't cut into sections. It
// shares the physics with the real one, so it only checks how that's put together.

import random
import ./design { Design, Stone }
import ./limits { Defect, Limit }
import ./samples { all_squeezes }
import ./settle { Rail, sag_rail, settlement, sink_stone }
import ./survey { Sleeper, Stretch }
import ./tamper { Repair, tamp }
import ./wheels { Train }

pub data PlainTrack { design: Design, sleepers: List<Sleeper>, rail: Rail, owed: List<F64> }

pub fn PlainTrack.new(design: Design, survey: [Sleeper]) -> PlainTrack {
  PlainTrack { design, sleepers: survey, rail: Rail(survey), owed: List.filled(survey.size, 0.0) }
}

// Bends the whole rail afresh for the train.
pub fn PlainTrack.run(edit self, train: Train) {
  for at, squeeze in all_squeezes(@design, train, @sleepers) {
    @owed[at] += settlement(@design.stone, @sleepers[at], squeeze, train.axles)
  }

  sink_stone(edit @sleepers, edit @owed)
  sag_rail(@design, @rail, edit @sleepers)
}

pub fn PlainTrack.repair(edit self, repair: Repair) {
  tamp(@design.stone, repair, edit @sleepers)
  for at, sleeper in @sleepers {
    if repair.stretch.has(at) and not sleeper.is_on_bridge { @rail.voids[at] = 0 }
  }
}

// A design that works out every train, with stone so weak that each one shows.
pub fn any_design(edit rng: random.Rng) -> Design {
  Design {
    spacing: 450 + rng.below(400),
    rigidity: 2_000 + rng.below(8_000),
    weight: 1_000 + rng.below(2_000),
    stone: Stone {
      rate: 100_000.0 + 400_000.0 * rng.float(),
      exponent: 1.0 + 2.0 * rng.float(),
      loose_boost: 2.0 * rng.float(),
      disturbance: rng.below(2_000),
      memory: rng.below(101),
    },
    step: 0,
  }
}

pub fn any_survey(edit rng: random.Rng, size: Size) -> List<Sleeper> {
  List.filled_by(size, _ => Sleeper {
    height: rng.below(2_000),
    stiffness: 15_000 + rng.below(60_000),
    is_on_bridge: rng.chance(0.05),
    gap: if rng.chance(0.2) { rng.below(2_000) } else { 0 },
    looseness: if rng.chance(0.2) { rng.below(2_000) } else { 0 },
  })
}

pub fn any_repair(edit rng: random.Rng, track_size: Size) -> Repair {
  (one, other) = (rng.below(track_size + 1), rng.below(track_size + 1))
  stretch = Stretch { start: min(one, other), end: max(one, other) }
  Repair { stretch, lift_limit: rng.below(3_000), chord: rng.below(12) }
}

pub fn any_defect(edit rng: random.Rng) -> Defect {
  reach = 1 + rng.below(3)
  match rng.below(3) {
    0 => :dip(reach)
    1 => :hump(reach)
    else => :gap
  }
}

// There are few speeds, so that they often tie, and they include both ends of the range.
pub fn any_limit(edit rng: random.Rng) -> Limit {
  Limit { defect: any_defect(edit rng), size: rng.below(1_500), speed: 500 * rng.below(3) }
}
