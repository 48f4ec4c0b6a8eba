// Proves that a profile has only one right list of restrictions, and that a defect's own speed
// doesn't depend on a clearance. The library never runs any of this.

part of limits

pub proof fn needs_are_unique(
  found: [Restriction],
  other: [Restriction],
  sleepers: [Sleeper],
  limits: [Limit],
) {
  require are_needed(found, sleepers, limits), are_needed(other, sleepers, limits)
  claim found == other

  prove every one in found { other.has(one) } by {
    need_is_shared(one, found, other, sleepers, limits)
  }

  // The same holds the other way round, and both lists are in order along the track.
  prove every one in other { found.has(one) } by {
    need_is_shared(one, other, found, sleepers, limits)
  }
}

// The sleepers just past each end of a restriction don't need its speed.
proof fn need_is_whole(
  one: Restriction,
  found: [Restriction],
  sleepers: [Sleeper],
  limits: [Limit],
) {
  require are_needed(found, sleepers, limits), found.has(one)
  claim one.stretch.start == 0
    or not is_required(one.speed, sleepers, limits, one.stretch.start - 1)
  claim one.stretch.end == sleepers.size
    or not is_required(one.speed, sleepers, limits, one.stretch.end)
}

proof fn need_is_shared(
  one: Restriction,
  found: [Restriction],
  other: [Restriction],
  sleepers: [Sleeper],
  limits: [Limit],
) {
  require are_needed(found, sleepers, limits), are_needed(other, sleepers, limits), found.has(one)
  claim other.has(one)

  prove is_required(one.speed, sleepers, limits, one.stretch.start)
  prove every twin in other {
    if twin.stretch.has(one.stretch.start) { twin == one }
  } by {
    need_is_whole(one, found, sleepers, limits)
    need_is_whole(twin, other, sleepers, limits)
  }
}

pub proof fn defects_ignore_clearances(sleepers: [Sleeper], limits: [Limit], others: [Limit]) {
  require differ_only_in_clearances(limits, others)
  claim every at in 0..sleepers.size {
    slowest_found(sleepers, limits, at) == slowest_found(sleepers, others, at)
  }
}
