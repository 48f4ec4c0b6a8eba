// What the planner knows of the track. Heights and depths are whole micrometers.

export const max_height = 10_000_000_000  // Ten kilometers, so any datum on Earth will do.
export const max_depth = 1_000_000        // One meter.

// A level above the planner's datum, in micrometers.
pub type Height = Int where -max_height <= it <= max_height

// A gap, a lift or a defect's size, in micrometers.
pub type Depth = Int where 0 <= it <= max_depth

// In micrometers. A repair may leave as much as its disturbance, its lift and a gap together.
pub type Looseness = Int where 0 <= it <= 3 * max_depth

// The force on one rail's seat that presses it down a millimeter, in newtons. Ordinary track has
// about 60,000.
pub type Stiffness = Int where 1_000 <= it <= 10_000_000

// One sleeper, as it was surveyed or as it is now. Its lengths are in micrometers.
pub data Sleeper {
  // The rail's level when no train is on it.
  height: Height,
  // The ground's, under one rail, in newtons per millimeter.
  stiffness: Stiffness,
  // A sleeper on a fixed bridge has no stone. It never settles, and can't be lifted.
  is_on_bridge: Bool = false,
  // The gap between a hanging sleeper and the stone, or 0 if none is known.
  gap: Depth = 0,
  // How much quick settlement is left in stone that was lately repacked, or 0 if it's firm.
  looseness: Looseness = 0,
}

// The level that the sleeper would have if it lay on the stone.
pub fn Sleeper.stone_level(self) -> Int { @height - @gap }

// Whether traffic could have made `before` into `after`: neither the rail nor the stone has come
// up, the stone is no looser, the ground is as it was, and nothing on a bridge has changed.
pub spec fn has_only_sunk(before: Sleeper, after: Sleeper) -> Bool {
  after.height <= before.height
    and after.height - after.gap <= before.height - before.gap
    and after.looseness <= before.looseness
    and after.stiffness == before.stiffness
    and after.is_on_bridge == before.is_on_bridge
    and if before.is_on_bridge { after == before }
}

pub spec fn have_only_sunk(before: [Sleeper], after: [Sleeper]) -> Bool {
  after.size == before.size and every at in 0..before.size { has_only_sunk(before[at], after[at]) }
}

// The track has left the range that can be simulated, at this sleeper.
pub data GaveWay { sleeper: Size }

// The sleepers from `start` up to, but not including, `end`. The track's first is number 0.
pub data Stretch { start: Size, end: Size }

pub fn Stretch.has(self, at: Int) -> Bool { @start <= at < @end }

// The claims about restrictions lean on `has`, so a slip in it would loosen them.
expect [2, 3, 4, 5].filter(at => Stretch { start: 3, end: 5 }.has(at)) == [3, 4]

// Returns twice the depth of a sleeper below the straight line between those that are `reach`
// before and after it. That's a whole number, which the depth may not be. A hump is negative. Near
// an end of the track, the line is shortened to fit.
pub fn twice_dip(sleepers: [Sleeper], at: Size, reach: Size) -> Int {
  require at < sleepers.size

  span = min(reach, min(at, sleepers.size - 1 - at))
  sleepers[at - span].height + sleepers[at + span].height - 2 * sleepers[at].height
}
