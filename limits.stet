// Finds the stretches of track that need a speed restriction.

part limits_rules, limits_proofs

import ./survey { Depth, Sleeper, Stretch, twice_dip }

// In kilometers an hour. A restriction to 0 closes the line.
pub type Speed = Int where 0 <= it <= 1_000

// How many sleepers a chord reaches on each side of the one that it measures.
pub type Reach = Size where it >= 1

// A dip or a hump is measured from the middle of a chord, and a gap under the sleeper.
pub type Defect = dip(Reach) | hump(Reach) | gap

// One row of the user's table: where the defect is at least `size` micrometers, trains go no
// faster than `speed` kilometers an hour. The rows may be in any order.
pub data Limit {
  defect: Defect,
  size: Depth,
  speed: Speed,
  // The speed also covers this many sleepers on each side of the defect, as far as the track goes.
  clearance: Size = 0,
}

// A row that calls for a repair and not for a speed. It's measured as the table's rows are.
pub data Trigger { defect: Defect, size: Depth }

pub data Restriction { stretch: Stretch, speed: Speed }

pub fn Defect.is_found(self, size: Depth, sleepers: [Sleeper], at: Size) -> Bool {
  require at < sleepers.size
  claim result == has_defect(self, size, sleepers, at)

  match self {
    :dip(reach) => twice_dip(sleepers, at, reach) >= 2 * size
    :hump(reach) => -twice_dip(sleepers, at, reach) >= 2 * size
    :gap => sleepers[at].gap >= size
  }
}

// Returns the lowest speed of the rows that find their defects at a sleeper, or none if none does.
pub fn defect_speed(sleepers: [Sleeper], limits: [Limit], at: Size) -> Speed? {
  require at < sleepers.size
  claim result == slowest_found(sleepers, limits, at)

  var lowest: Speed? = none
  for limit in limits {
    if limit.defect.is_found(limit.size, sleepers, at) {
      lowest = min(lowest else limit.speed, limit.speed)
    }
  }

  lowest
}

// Returns the lowest speed that the table requires at each sleeper, or none where it requires none.
fn required_speeds(sleepers: [Sleeper], limits: [Limit]) -> List<Speed?> {
  claim are_required(result, sleepers, limits)

  var speeds: List<Speed?> = List.filled(sleepers.size, none)
  for limit in limits { limit.impose(sleepers, edit speeds) }
  speeds
}

// Brings each sleeper that the row covers down to its speed, unless it's already slower.
fn Limit.impose(self, sleepers: [Sleeper], edit speeds: [Speed?]) {
  require speeds.size == sleepers.size
  claim every k, before in old speeds {
    speeds[k] == if covers(self, sleepers, k) { slower_of(before, @speed) } else { before }
  }

  // Each stretch starts no earlier than the last one ended, so a long clearance costs no more.
  var end = 0
  for at in 0..sleepers.size {
    invariant every k in max(at - @clearance, 0)..end {
      any near in 0..at { reaches(self, sleepers, near, k) }
    }

    invariant every k, before in old speeds {
      is_reached = any near in 0..at { reaches(self, sleepers, near, k) }
      speeds[k] == if is_reached { slower_of(before, @speed) } else { before }
    }

    if not @defect.is_found(@size, sleepers, at) { continue }
    start = max(at - @clearance, end)
    end = min(at + @clearance + 1, sleepers.size)
    for near in start..end { speeds[near] = min(speeds[near] else @speed, @speed) }
  }
}

// A profile that has been measured against a table, so that it's cheap to ask about any stretch.
pub type Inspection {
  pub readonly sleepers: List<Sleeper>,
  pub readonly limits: List<Limit>,
  speeds: List<Speed?>,
  // How many sleepers need a restriction.
  pub readonly count: Size,
}
  claim are_required(@speeds, @sleepers, @limits)
  claim @count == number_restricted(@sleepers, @limits)

pub fn Inspection.new(sleepers: [Sleeper], limits: [Limit]) -> Inspection {
  claim result.sleepers == sleepers and result.limits == limits

  speeds = required_speeds(sleepers, limits)
  count = speeds.count(speed => speed is not none)
  Inspection { sleepers, limits, speeds, count }
}

// Settlement shows in steps, so a quiet line goes for days without needing to be measured again.
pub fn Inspection.update(edit self, sleepers: [Sleeper]) {
  claim @sleepers == sleepers and @limits == old @limits

  if @sleepers != sleepers { self = Inspection(sleepers, @limits) }
}

// Whether no sleeper of a stretch needs a restriction.
pub fn Inspection.is_clear(self, stretch: Stretch) -> Bool {
  require stretch.end <= @sleepers.size
  claim result == is_unrestricted(@sleepers, @limits, stretch)

  for at in stretch.start..stretch.end {
    if @speeds[at] is not none { return false }
  }

  true
}

// Returns the restrictions that a profile needs, in order along the track. Each is as long as it
// can be, so two that touch have different speeds.
export fn find_restrictions(sleepers: [Sleeper], limits: [Limit]) -> List<Restriction> {
  // Each sleeper is in at most one restriction, at the lowest speed that the table requires there.
  claim are_needed(result, sleepers, limits)

  // No train is let over a defect, or within its clearance, faster than any row allows.
  claim every at in 0..sleepers.size {
    every limit in limits {
      if is_breached(limit, sleepers, at) {
        every near in max(at - limit.clearance, 0)..min(at + limit.clearance + 1, sleepers.size) {
          any one in result { one.stretch.has(near) and one.speed <= limit.speed }
        }
      }
    }
  }

  // With no clearances, a restriction has just the speed that its sleepers' own defects call for.
  claim if every limit in limits { limit.clearance == 0 } {
    every one in result {
      every at in one.stretch.start..one.stretch.end {
        slowest_found(sleepers, limits, at) == one.speed
      }
    }
  }

  join_runs(required_speeds(sleepers, limits))
}

// Makes one restriction of each run of sleepers that need the same speed.
fn join_runs(speeds: [Speed?]) -> List<Restriction> {
  claim are_runs(result, speeds, speeds.size)
  claim are_joined(result)

  var found = List<Restriction>(), start = 0
  while start < speeds.size {
    invariant if found.last() is some(last) and last.stretch.end == start < speeds.size {
      speeds[start] != last.speed
    }

    var end = start + 1
    while end < speeds.size and speeds[end] == speeds[start] { end += 1 }

    if speeds[start] is some(speed) {
      found.push(Restriction { stretch: Stretch { start, end }, speed })
    }

    start = end
  }

  found
}
