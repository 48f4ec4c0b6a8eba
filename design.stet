// How the track is built, and how its stone behaves. Each range goes well past any real railway's.

import ./survey { Depth, Looseness }

pub type Spacing = Int where 200 <= it <= 1_000
pub type Rigidity = Int where 100 <= it <= 40_000
pub type Weight = Int where 1 <= it <= 100_000
pub type Percent = Int where 0 <= it <= 100
pub type Factor = F64 where 0.0 <= it <= 1_000_000.0
pub type Exponent = F64 where 1.0 <= it <= 10.0

// How fast the stone settles.
pub data Stone {
  // How many micrometers firm stone settles under a million axles that each press it a millimeter.
  rate: Factor = 3_000.0,
  // Settlement goes as this power of how far the ground is pressed down.
  exponent: Exponent = 2.5,
  // Each millimeter of looseness adds this many times firm stone's rate.
  loose_boost: Factor = 20.0,
  // The looseness that repacking leaves, even where nothing is lifted, in micrometers.
  disturbance: Depth = 1_000,
  // The share of the stone's rise in a repair that's added to that.
  memory: Percent = 30,
}

// How many times firm stone's rate that much looseness adds.
pub fn Stone.extra(self, looseness: Looseness) -> F64 { @loose_boost * F64(looseness) / 1_000.0 }

// The defaults are for 60 kg rail on concrete sleepers.
pub data Design {
  // The distance from one sleeper to the next, in millimeters.
  spacing: Spacing = 600,
  // One rail's flexural rigidity, EI, in kilonewton square meters.
  rigidity: Rigidity = 6_400,
  // The weight of half a sleeper, and of one rail from there to the next, in newtons.
  weight: Weight = 1_800,
  stone: Stone = Stone {},
  // Settlement is put into the profile once some sleeper may have gathered this many micrometers.
  // A smaller step is slower and more exact, and with 0 every train is worked out afresh.
  step: Depth = 50,
}

pub const gravity = 9.81

// The rail's rigidity over the cube of the spacing, in newtons per micrometer.
pub fn Design.bending(self) -> F64 { 1e6 * F64(@rigidity) / F64(@spacing).powi(3) }

// Returns the defaults, since a struct in C++ doesn't get them.
export fn ordinary_design() -> Design { Design {} }
