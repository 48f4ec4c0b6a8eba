// Lets the rail follow the stone down, as far as its own weight takes it.

import ./design { Design }
import ./survey { Depth, Height, Sleeper, Stretch, have_only_sunk }

// A sleeper over a surveyed void follows stone no further away than this. A wheel's load spreads
// just as far, by `beam.reach`, but nothing needs the two to be the same.
const stone_reach = 8

// What decides how the rail rests, and can't be seen in a profile.
pub data Rail {
  // The rail is taken to have the shape that the survey found, so a kink in it never heals.
  unbent: List<Height>,
  // The gaps that the survey found, and that no repair has packed since.
  voids: List<Depth>,
} where voids.size == unbent.size

pub fn Rail.new(survey: [Sleeper]) -> Rail {
  Rail { unbent: survey.map(sleeper => sleeper.height), voids: survey.map(sleeper => sleeper.gap) }
}

// Whether a sleeper is no further below its surveyed height than trains have lowered the stone
// under some sleeper within 8 of it, and its own stone has been moved by nothing else.
pub spec fn Rail.follows_stone(self, settled: [Size], sleepers: [Sleeper], at: Int) -> Bool {
  0 <= at < sleepers.size
    and sleepers.size == @unbent.size
    and sleepers.size == settled.size
    and sleepers[at].stone_level() == @unbent[at] - @voids[at] - settled[at]
    and any near in max(at - 8, 0)..min(at + 9, sleepers.size) {
      @unbent[at] - sleepers[at].height <= settled[near]
    }
}

pub fn Rail.forget_voids(edit self, packed: Stretch) { @voids[packed.start..packed.end].fill(0) }

// Whether the stone is where it was, and each sleeper that followed it still does.
spec fn has_only_sagged(rail: Rail, settled: [Size], before: [Sleeper], after: [Sleeper]) -> Bool {
  after.size == before.size and every at in 0..before.size {
    after[at].stone_level() == before[at].stone_level()
      and if rail.follows_stone(settled, before, at) { rail.follows_stone(settled, after, at) }
  }
}

// Lowers each hanging sleeper until it lies on the stone, or the rail is bent enough to hold it up.
// So the rail spans a short hollow, and follows a long one. `settled` is how far trains have
// lowered each sleeper's stone since the survey.
pub fn sag_rail(design: Design, rail: Rail, settled: [Size], edit sleepers: [Sleeper]) {
  require rail.unbent.size == sleepers.size, settled.size == sleepers.size
  claim have_only_sunk(old sleepers, sleepers)
  claim has_only_sagged(rail, settled, old sleepers, sleepers)

  weight = (F64(design.weight) / design.bending()).ceil().to_int() else panic("both have ranges")
  var sags = List.filled_by(sleepers.size, at => rail.unbent[at] - sleepers[at].height)

  // Each sleeper in turn is lowered to where its neighbors would hold it, and then those near any
  // that moved are looked at again.
  var unsettled = List.filled_by(sleepers.size, at => at), disturbed = List<Int>()
  while not unsettled.is_empty() {
    invariant have_only_sunk(old sleepers, sleepers)
    invariant has_only_sagged(rail, settled, old sleepers, sleepers)
    invariant every at in 0..sleepers.size { sags[at] == rail.unbent[at] - sleepers[at].height }

    var listed_to = 0
    for at in unsettled {
      gap = sleepers[at].gap
      if gap == 0 or sleepers[at].is_on_bridge { continue }

      room = rail.room_to_sag(settled, sags, at, gap)
      drop = min(free_drop(sags, at, weight) else room, room)
      if drop <= 0 { continue }

      sleepers[at].height -= drop
      sleepers[at].gap -= drop
      sags[at] += drop
      for near in max(at - 2, listed_to)..min(at + 3, sleepers.size) { disturbed.push(near) }
      listed_to = at + 3
    }

    swap(edit unsettled, edit disturbed)
    disturbed.clear()
  }
}

// Returns the most that a hanging sleeper may go down. The rail already bore its weight when it was
// surveyed, so that alone doesn't close a void: a sleeper follows its own stone, or a neighbor.
fn Rail.room_to_sag(self, settled: [Size], sags: [Int], at: Size, gap: Depth) -> Int {
  require at < sags.size, sags.size == @unbent.size, sags.size == settled.size

  if @voids[at] == 0 { return gap }

  // Following its own stone takes it back to the gap that was surveyed.
  after_own_stone = gap - @voids[at]

  // A neighbor may itself be following another, so without the bound of the stone nearby, one low
  // sleeper would take a whole void down with it.
  neighbor_sag = max(sags[max(at - 1, 0)], sags[min(at + 1, sags.size - 1)])
  nearby = settled[max(at - stone_reach, 0)..min(at + stone_reach + 1, sags.size)]
  deepest_nearby = nearby.max() else panic("it has the sleeper's own")
  after_neighbor = min(neighbor_sag, deepest_nearby) - sags[at]

  // It follows whichever goes further, and stops on the stone.
  furthest = max(after_own_stone, after_neighbor)
  min(furthest, gap)
}

// Returns how much further a sleeper must sag for the rail to hold it, or none if the rail is too
// short to bend. Forces are in units of the rail's `bending`. It's rounded up, or a stiff rail
// would be left floating over stone that has settled evenly.
fn free_drop(sags: [Int], at: Size, weight: Int) -> Int? {
  require at < sags.size

  // Away from the ends, the loop below comes to this.
  if 2 <= at < sags.size - 2 {
    outer = sags[at - 2] + sags[at + 2] - 4 * (sags[at - 1] + sags[at + 1])
    return (weight - outer).ceil_div(6) - sags[at]
  }

  var held = 0, stiffness = 0
  for bend in max(at - 1, 1)..min(at + 2, sags.size - 1) {
    lever = if bend == at { -2 } else { 1 }
    held += lever * (sags[bend - 1] - 2 * sags[bend] + sags[bend + 1])
    stiffness += lever * lever
  }

  if stiffness == 0 { none } else { (weight - held).ceil_div(stiffness) }
}
