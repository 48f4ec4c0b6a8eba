import ./samples { dipped_track, level_track, repair_of, sleepers_at }
import ./survey { max_depth, max_height }

fn tamped(take sleepers: List<Sleeper>, repair: Repair) -> List<Sleeper> {
  tamp(Stone {}, repair, edit sleepers)
  sleepers
}

fn heights_after(sleepers: [Sleeper], repair: Repair) -> List<Height> {
  tamped(sleepers, repair).map(sleeper => sleeper.height)
}

test "a dip is lifted out, as far as the limit allows" {
  dip = sleepers_at([0, -4_000, -9_000, -4_000, 0])
  expect heights_after(dip, repair_of(0, 5)) == [0, 0, 0, 0, 0]
  expect heights_after(dip, repair_of(0, 5, 5_000)) == [0, 0, -4_000, 0, 0]
}

test "a gradient is left as it is, and the track is ramped up to a hump" {
  slope: List<Height> = [0, -7_000, -14_000, -21_000]
  expect heights_after(sleepers_at(slope), repair_of(0, 4)) == slope

  hump = sleepers_at([0, 0, 0, 0, 900, 0, 0, 0, 0])
  expect heights_after(hump, Repair { ..repair_of(0, 9), chord: 3 })
    == [0, 0, 300, 600, 900, 600, 300, 0, 0]
}

test "a repair that stops halfway down a dip leaves no step" {
  dip = sleepers_at([0, -9_000, -9_000, -9_000, -9_000, 0])
  expect heights_after(dip, repair_of(1, 3)) == [0, -3_000, -6_000, -9_000, -9_000, 0]
}

test "the track is lifted to meet a low bridge, and not to pass over it" {
  var track = sleepers_at([0, -8_000, -6_000, -8_000, 0])
  track[2].is_on_bridge = true
  expect heights_after(track, repair_of(0, 5)) == [0, -3_000, -6_000, -3_000, 0]
}

test "gaps are packed, and the stone is loosest where most was added" {
  var track = dipped_track(21, 10_000)
  track[10].gap = 2_000
  track[1].looseness = 7_000
  after = tamped(track, repair_of(1, 21))
  expect after[10].gap == 0
  expect [0, 1, 2, 10].map(at => after[at].looseness) == [0, 7_000, 1_000, 1_000 + 3_600]
}

test "a repair leaves the ground under the stone as it was, however soft or hard" {
  var track = dipped_track(21, 10_000)
  for at, stiffness in [1_000, 24_999, 10_000_000] { track[9 + at].stiffness = stiffness }
  expect tamped(track, repair_of(0, 21)).map(sleeper => sleeper.stiffness)
    == track.map(sleeper => sleeper.stiffness)
}

test "an empty stretch is no work" {
  (size, at) = each((0, 0), (3, 0), (3, 3))
  expect tamped(level_track(size), repair_of(at, at)) == level_track(size)
}

test "the largest lift, over the largest gap, fits" {
  var track = sleepers_at([max_height, -max_height, max_height])
  track[1].gap = max_depth
  tamp(Stone { disturbance: max_depth, memory: 100 }, repair_of(0, 3, max_depth), edit track)
  expect (track[1].height, track[1].looseness) == (max_depth - max_height, 3 * max_depth)
}

test "the line is the highest of all the straightedges" (sleepers: List<Sleeper>, chord: u8) {
  for at, found in wanted_line(sleepers, chord) {
    var highest = sleepers[at].height
    for a in 0..at {
      for b in at + 1..min(a + chord + 1, sleepers.size) {
        if sleepers[a + 1..b].any(sleeper => sleeper.is_on_bridge) { continue }
        weighted = sleepers[a].height * (b - at) + sleepers[b].height * (at - a)
        highest = max(highest, weighted.floor_div(b - a))
      }
    }

    expect found == highest
  }
}
