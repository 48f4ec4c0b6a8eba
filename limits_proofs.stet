// Proves that a profile has only one right list of restrictions.

part of limits

pub proof fn needs_are_unique(
  found: [Restriction],
  other: [Restriction],
  sleepers: [Sleeper],
  limits: [Limit],
) {
  require are_needed(found, sleepers, limits), are_needed(other, sleepers, limits)
  claim found == other

  prove every one in found { other.has(one) } by {
    need_is_shared(one, found, other, sleepers, limits)
  }

  prove every one in other { found.has(one) } by {
    need_is_shared(one, other, found, sleepers, limits)
  }

  same_members_sorted(found, other, (a, b) => a.stretch.start < b.stretch.start)
}

// The sleepers just past each end of a restriction don't need its speed.
proof fn need_is_whole(
  one: Restriction,
  found: [Restriction],
  sleepers: [Sleeper],
  limits: [Limit],
) {
  require are_needed(found, sleepers, limits), found.has(one)
  claim one.stretch.start == 0
    or not is_required(one.speed, sleepers, limits, one.stretch.start - 1)
  claim one.stretch.end == sleepers.size
    or not is_required(one.speed, sleepers, limits, one.stretch.end)

  prove every j, later in found {
    every i in 0..j {
      if found[i].stretch.end == later.stretch.start { found[i].speed != later.speed }
    }
  } by {
    prove found[j - 1].stretch.end <= later.stretch.start
    prove i == j - 1 or found[i].stretch.end <= found[j - 1].stretch.start
  }
}

proof fn need_is_shared(
  one: Restriction,
  found: [Restriction],
  other: [Restriction],
  sleepers: [Sleeper],
  limits: [Limit],
) {
  require are_needed(found, sleepers, limits), are_needed(other, sleepers, limits), found.has(one)
  claim other.has(one)

  prove is_required(one.speed, sleepers, limits, one.stretch.start)
  prove any twin in other { twin.stretch.has(one.stretch.start) }
  prove every twin in other {
    if twin.stretch.has(one.stretch.start) { twin == one }
  } by {
    need_is_whole(one, found, sleepers, limits)
    need_is_whole(twin, other, sleepers, limits)
    prove twin.speed == one.speed
  }
}
