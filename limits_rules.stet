// What the claims about restrictions mean. The library never runs any of this.

part of limits

// What a row means, written apart from the code that measures. A sleeper's dip is how far it lies
// below the middle of the chord, and both sides are doubled to keep them whole.
pub spec fn has_defect(defect: Defect, size: Depth, sleepers: [Sleeper], at: Int) -> Bool {
  require 0 <= at < sleepers.size

  room = min(at, sleepers.size - 1 - at)
  here = sleepers[at].height
  match defect {
    :dip(reach) => {
      span = min(reach, room)
      2 * (here + size) <= sleepers[at - span].height + sleepers[at + span].height
    }
    :hump(reach) => {
      span = min(reach, room)
      2 * (here - size) >= sleepers[at - span].height + sleepers[at + span].height
    }
    :gap => size <= sleepers[at].gap
  }
}

spec fn is_breached(limit: Limit, sleepers: [Sleeper], at: Int) -> Bool {
  require 0 <= at < sleepers.size

  has_defect(limit.defect, limit.size, sleepers, at)
}

// Whether a row finds its defect at a sleeper, or within its clearance of it.
spec fn covers(limit: Limit, sleepers: [Sleeper], at: Int) -> Bool {
  any near in 0..sleepers.size { reaches(limit, sleepers, near, at) }
}

// Whether a row finds its defect at sleeper `from`, and its clearance takes in sleeper `to`.
spec fn reaches(limit: Limit, sleepers: [Sleeper], from: Int, to: Int) -> Bool {
  require 0 <= from < sleepers.size

  is_breached(limit, sleepers, from) and from - limit.clearance <= to <= from + limit.clearance
}

// Whether `speed` is the lowest that the table requires at a sleeper, or none if it requires none.
spec fn is_required(speed: Speed?, sleepers: [Sleeper], limits: [Limit], at: Int) -> Bool {
  require 0 <= at < sleepers.size

  if speed is some(lowest) {
    (any limit in limits { covers(limit, sleepers, at) and limit.speed == lowest })
      and every limit in limits {
        if covers(limit, sleepers, at) { lowest <= limit.speed }
      }
  } else {
    every limit in limits { not covers(limit, sleepers, at) }
  }
}

// Throughout the library, a speed of none is no restriction, which is faster than any.
pub spec fn is_slower(speed: Speed?, other: Speed?) -> Bool {
  speed is some(low) and if other is some(high) { low < high }
}

pub spec fn slower_of(speed: Speed?, other: Speed?) -> Speed? {
  if is_slower(other, speed) { other } else { speed }
}

// The lowest speed of the rows that find their defects at a sleeper, or none if none does. It
// leaves out clearances, as a standing order does, so the table may require a lower one.
pub spec fn slowest_found(sleepers: [Sleeper], limits: [Limit], at: Int) -> Speed? {
  require 0 <= at < sleepers.size
  claim if result is some(lowest) {
    any limit in limits { is_breached(limit, sleepers, at) and limit.speed == lowest }
  }

  claim every limit in limits {
    if is_breached(limit, sleepers, at) { result is some(lowest) and lowest <= limit.speed }
  }

  last = limits.last() else return none
  others = slowest_found(sleepers, limits[..limits.size - 1], at)
  if is_breached(last, sleepers, at) { slower_of(others, last.speed) } else { others }
}

pub spec fn is_unrestricted(sleepers: [Sleeper], limits: [Limit], stretch: Stretch) -> Bool {
  stretch.end <= sleepers.size
    and every at in stretch.start..stretch.end { is_required(none, sleepers, limits, at) }
}

pub spec fn number_restricted(sleepers: [Sleeper], limits: [Limit]) -> Int {
  range_list(0, sleepers.size).count(at => {
    0 <= at < sleepers.size and not is_required(none, sleepers, limits, at)
  })
}

// Whether the restrictions are in order and share no sleeper, and each has some, all before `end`.
spec fn are_apart(found: [Restriction], end: Int) -> Bool {
  (every one in found { one.stretch.start < one.stretch.end <= end }) and every i in 0..found.size {
    every j in 0..i { found[j].stretch.end <= found[i].stretch.start }
  }
}

// Whether any two restrictions that touch have different speeds.
spec fn are_joined(found: [Restriction]) -> Bool {
  every i in 1..found.size {
    if found[i - 1].stretch.end == found[i].stretch.start { found[i - 1].speed != found[i].speed }
  }
}

// Whether `found` is the one right list of restrictions for a profile.
pub spec fn are_needed(found: [Restriction], sleepers: [Sleeper], limits: [Limit]) -> Bool {
  are_apart(found, sleepers.size)
    and are_joined(found)
    and (every one in found {
      every at in one.stretch.start..one.stretch.end {
        is_required(one.speed, sleepers, limits, at)
      }
    })
    and every at in 0..sleepers.size {
      is_required(none, sleepers, limits, at) or any one in found { one.stretch.has(at) }
    }
}

// Whether two tables have the same rows, apart from their clearances.
pub spec fn differ_only_in_clearances(limits: [Limit], others: [Limit]) -> Bool {
  others.size == limits.size and every i, limit in limits {
    others[i].defect == limit.defect
      and others[i].size == limit.size
      and others[i].speed == limit.speed
  }
}

// The terms below are for the claims of the module's own steps.

spec fn are_required(speeds: [Speed?], sleepers: [Sleeper], limits: [Limit]) -> Bool {
  speeds.size == sleepers.size
    and every at, speed in speeds { is_required(speed, sleepers, limits, at) }
}

// Whether the restrictions say just what `speeds` does, for the sleepers before `end`.
spec fn are_runs(found: [Restriction], speeds: [Speed?], end: Int) -> Bool {
  require 0 <= end <= speeds.size

  are_apart(found, end)
    and (every one in found {
      every at in one.stretch.start..one.stretch.end { speeds[at] == one.speed }
    })
    and every at in 0..end {
      if speeds[at] is not none {
        any one in found { one.stretch.has(at) }
      }
    }
}
