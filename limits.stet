// Finds the stretches of track that need a speed restriction.

import ./survey { Depth, Sleeper, Stretch, twice_dip }

// In kilometers an hour. A restriction to 0 closes the line.
pub type Speed = Int where 0 <= it <= 1_000

// How many sleepers a chord reaches on each side of the one that it measures.
pub type Reach = Size where it >= 1

// A dip or a hump is measured from the middle of a chord, and a gap under the sleeper.
pub type Defect = dip(Reach) | hump(Reach) | gap

// One row of the user's table: where the defect is at least `size`, trains go no faster than
// `speed`. The rows may be in any order.
pub data Limit { defect: Defect, size: Depth, speed: Speed }

pub data Restriction { stretch: Stretch, speed: Speed }

fn Limit.applies(self, sleepers: [Sleeper], at: Size) -> Bool {
  require at < sleepers.size

  match @defect {
    :dip(reach) => twice_dip(sleepers, at, reach) >= 2 * @size
    :hump(reach) => -twice_dip(sleepers, at, reach) >= 2 * @size
    :gap => sleepers[at].gap >= @size
  }
}

// Returns the lowest speed of the rows that apply at a sleeper, or none if no row does.
pub fn required_speed(sleepers: [Sleeper], limits: [Limit], at: Size) -> Speed? {
  require at < sleepers.size

  var lowest: Speed? = none
  for limit in limits {
    if limit.applies(sleepers, at) { lowest = min(lowest else limit.speed, limit.speed) }
  }

  lowest
}

// Returns the restrictions that a profile needs, in order along the track. Each is as long as it
// can be, so two that touch have different speeds.
export fn find_restrictions(sleepers: [Sleeper], limits: [Limit]) -> List<Restriction> {
  join_runs(List.filled_by(sleepers.size, at => required_speed(sleepers, limits, at)))
}

// Makes one restriction of each run of sleepers that need the same speed.
fn join_runs(speeds: [Speed?]) -> List<Restriction> {
  var found = List<Restriction>(), start = 0
  while start < speeds.size {
    var end = start + 1
    while end < speeds.size and speeds[end] == speeds[start] { end += 1 }

    if speeds[start] is some(speed) {
      found.push(Restriction { stretch: Stretch { start, end }, speed })
    }

    start = end
  }

  found
}
