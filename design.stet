// How the track is built, and how its stone behaves. Each range goes well past any real railway's.

// In millimeters.
pub type Spacing = Int where 200 <= it <= 1_000

// In kilonewton square meters.
pub type Rigidity = Int where 100 <= it <= 40_000

// The defaults are for 60 kg rail on concrete sleepers.
pub data Design {
  // The distance from one sleeper to the next.
  spacing: Spacing = 600,
  // One rail's flexural rigidity, EI.
  rigidity: Rigidity = 6_400,
}

pub const gravity = 9.81

// The rail's rigidity over the cube of the spacing, in newtons per micrometer.
pub fn Design.bending(self) -> F64 { 1e6 * F64(@rigidity) / F64(@spacing).powi(3) }
