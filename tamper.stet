// A machine that lifts the track out of its dips, and repacks the stone under it.

import ./design { Stone }
import ./survey { Depth, Height, Sleeper, Stretch }

pub data Repair {
  stretch: Stretch,
  // The most that this repair may raise the rail anywhere, in micrometers.
  lift_limit: Depth,
  // The length of the machine's straightedge, in spaces between sleepers. It lifts out the whole of
  // a dip that's no longer than this, and eases a longer one. With 0, it only repacks.
  chord: Size,
}

// A repair's stretch runs backward, or past the end of the track.
pub data OffTrack { stretch: Stretch }

// Whether a repair has kept to the rules at one sleeper, and has packed it if it may. A machine
// neither firms the stone nor reaches the ground under it.
spec fn is_repaired(before: Sleeper, after: Sleeper, repair: Repair, at: Int) -> Bool {
  if before.is_on_bridge or at < repair.stretch.start or at >= repair.stretch.end {
    after == before
  } else {
    before.height <= after.height <= before.height + repair.lift_limit
      and after.gap == 0
      and after.looseness >= before.looseness
      and after.stiffness == before.stiffness
      and not after.is_on_bridge
  }
}

pub spec fn are_repaired(before: [Sleeper], after: [Sleeper], repair: Repair) -> Bool {
  after.size == before.size
    and every at in 0..before.size { is_repaired(before[at], after[at], repair, at) }
}

pub fn Repair.check_fits(self, track_size: Size) fails OffTrack {
  if not (@stretch.start <= @stretch.end <= track_size) { fail OffTrack { stretch: @stretch } }
}

pub fn tamp(stone: Stone, repair: Repair, edit sleepers: [Sleeper]) {
  require repair.stretch.start <= repair.stretch.end <= sleepers.size
  claim are_repaired(old sleepers, sleepers, repair)

  // The line rests on the sleeper just outside each end, so the lift runs out to meet it.
  first = max(repair.stretch.start - 1, 0)
  line = wanted_line(sleepers[first..min(repair.stretch.end + 1, sleepers.size)], repair.chord)
  for at in repair.stretch.start..repair.stretch.end {
    if sleepers[at].is_on_bridge { continue }
    lift = min(line[at - first] - sleepers[at].height, repair.lift_limit)
    sleepers[at] = repacked(stone, sleepers[at], lift)
  }
}

// The deepest new stone settles most, which is why a dip comes back where it was.
fn repacked(stone: Stone, sleeper: Sleeper, lift: Depth) -> Sleeper {
  loosened = stone.disturbance + (lift + sleeper.gap) * stone.memory / 100
  Sleeper {
    ..sleeper,
    height: sleeper.height + lift,
    gap: 0,
    looseness: max(sleeper.looseness, loosened),
  }
}

// Returns, for each sleeper, the highest that a straightedge passes over it while it rests on two
// that are at most `chord` apart. It may rest on the end of a bridge, but doesn't reach across one.
// A steady gradient or a crest is its own line.
fn wanted_line(sleepers: [Sleeper], chord: Size) -> List<Height> {
  var line = sleepers.map(sleeper => sleeper.height)
  for from, rest in sleepers {
    var last = from
    while last < min(from + chord, sleepers.size - 1) {
      last += 1
      if sleepers[last].is_on_bridge { break }
    }

    // The steepest slope from here to a sleeper at or beyond `at` is rise / run.
    var rise = sleepers[last].height - rest.height, run = last - from
    for at in reverse from + 1..last {
      here = sleepers[at].height - rest.height
      if here * run > rise * (at - from) { (rise, run) = (here, at - from) }
      line[at] = max(line[at], rest.height + (rise * (at - from)).floor_div(run))
    }
  }

  line
}
