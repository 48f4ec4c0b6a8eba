// Track and traffic that several modules' tests use.

import math { pi }
import ./design { Design }
import ./limits { Limit, Trigger }
import ./shift { StandingOrder }
import ./survey { Depth, Height, Sleeper, Stretch }
import ./tamper { Repair }
import ./wheels { Train, peak_squeezes }

pub const ordinary_ground = 60_000

pub const express = Train { axles: 40, axle_load: 17_000, unsprung_mass: 1_800, speed: 200 }
pub const freight = Train { axles: 120, axle_load: 22_500, unsprung_mass: 2_000, speed: 90 }

pub const pit_limits: List<Limit> = [
  Limit { defect: :dip(1), size: 8_000, speed: 80 },
  Limit { defect: :dip(1), size: 12_000, speed: 40 },
]

// A table's row for a pit of 8 mm, at 80 km/h.
pub fn pit_limit(clearance: Size) -> Limit { Limit { ..pit_limits[0], clearance } }

pub const nightly: StandingOrder = StandingOrder {
  triggers: [Trigger { defect: :dip(1), size: 4_000 }],
  first_day: 0,
  interval: 1,
  length: 100,
  margin: 5,
  rest: 0,
  lift_limit: 30_000,
  chord: 40,
}

pub fn sleepers_at(heights: [Height]) -> List<Sleeper> {
  heights.map(height => Sleeper { height, stiffness: ordinary_ground })
}

pub fn level_track(size: Size) -> List<Sleeper> {
  List.filled(size, Sleeper { height: 0, stiffness: ordinary_ground })
}

// A hundred level sleepers, apart from those that are given with their depths in millimeters.
pub fn pitted_track(pits: [(Size, Int)]) -> List<Sleeper> {
  var survey = level_track(100)
  for (at, depth) in pits { survey[at].height = -1_000 * depth }
  survey
}

// Level track with a smooth dip, twelve sleepers long, around its middle sleeper.
pub fn dipped_track(size: Size, depth: Depth) -> List<Sleeper> {
  List.filled_by(size, at => {
    angle = pi * F64(min((at - size / 2).abs(), 6)) / 6.0
    below = (F64(depth) * (1.0 + angle.cos()) / 2.0).round().to_int() else panic("it's finite")
    Sleeper { height: -below, stiffness: ordinary_ground }
  })
}

pub fn repair_of(start: Size, end: Size, lift_limit: Depth = 50_000) -> Repair {
  Repair { stretch: Stretch { start, end }, lift_limit, chord: 40 }
}

// Rolls a wheel along the whole track at once.
pub fn all_squeezes(design: Design, train: Train, sleepers: [Sleeper]) -> List<F64> {
  peak_squeezes(design, train.axle(), sleepers, Stretch { start: 0, end: sleepers.size })
}
