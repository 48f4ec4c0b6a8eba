// Settles the stone, and lets the rail follow it as far as its own weight takes it.

import ./beam
import ./design { Design, Stone }
import ./survey {
  Depth, GaveWay, Height, Looseness, Sleeper, Stretch, have_only_sunk, max_depth, max_height,
}

// How many micrometers one axle would settle a sleeper's stone if that were firm, when it presses
// the ground down by `squeeze` micrometers. This is Guérin's power law.
pub fn firm_rate(stone: Stone, sleeper: Sleeper, squeeze: F64) -> F64 {
  if sleeper.is_on_bridge { return 0.0 }

  1e-6 * stone.rate * (squeeze / 1_000.0).pow(stone.exponent)
}

// How many micrometers a train settles stone that may be loose, if each axle has that `firm_rate`.
pub fn settlement(stone: Stone, looseness: Looseness, rate: F64, axles: Size) -> F64 {
  if_firm = F64(axles) * rate
  extra = stone.extra(looseness)
  decay = stone.loose_boost * if_firm / 1_000.0
  if extra == 0.0 or decay == 0.0 { return if_firm }

  // Settling uses up looseness. So as t goes from 0 to `decay`, the stone settles
  // (1 + extra) × e^-t times as fast as firm stone, until that has fallen to 1.
  while_loose = min(decay, extra.log1p())
  mean_boost = ((1.0 + extra) * -(-while_loose).expm1() + (decay - while_loose)) / decay
  if_firm * mean_boost
}

// Lowers the stone under each sleeper by the whole micrometers that it's owed, and leaves the
// fractions in `owed` for next time. Each drop is added to `settled`.
pub fn sink_stone(edit sleepers: [Sleeper], edit owed: [F64], edit settled: [Size]) {
  require owed.size == sleepers.size, settled.size == sleepers.size
  claim have_only_sunk(old sleepers, sleepers)
  claim if fails { sleepers == old sleepers and settled == old settled }
  claim every at in 0..sleepers.size {
    sleepers[at].height == (old sleepers)[at].height
      and settled[at] - (old settled)[at] == sleepers[at].gap - (old sleepers)[at].gap
  }

  // Track only gives way where it has stone, and that would be out of range.
  claim if fails GaveWay { sleeper: at } {
    at < sleepers.size
      and not sleepers[at].is_on_bridge
      and if owed[at].floor().to_int() is some(due) {
        sleepers[at].gap + due > max_depth or sleepers[at].stone_level() - due < -max_height
      }
  }

  var drops = List<Size>()
  for at, sleeper in sleepers {
    if sleeper.is_on_bridge {
      drops.push(0)
      continue
    }

    room = min(max_depth - sleeper.gap, sleeper.stone_level() + max_height)
    drop = owed[at].floor().to_int() else fail GaveWay { sleeper: at }
    if drop > room { fail GaveWay { sleeper: at } }
    drops.push(drop)
  }

  for at, drop in drops {
    edit sleeper = sleepers[at]
    if sleeper.is_on_bridge { continue }
    sleeper.gap += drop
    sleeper.looseness = max(sleeper.looseness - drop, 0)
    owed[at] -= F64(drop)
    settled[at] += drop
  }
}

// What decides how the rail rests, and can't be seen in a profile.
pub data Rail {
  // The rail is taken to have the shape that the survey found, so a kink in it never heals.
  unbent: List<Height>,
  // The gaps that the survey found, and that no repair has packed since.
  voids: List<Depth>,
  // How far trains have lowered each sleeper's stone since the survey, whatever repairs put back.
  settled: List<Size>,
} where voids.size == unbent.size and settled.size == unbent.size

pub fn Rail.new(survey: [Sleeper]) -> Rail {
  Rail {
    unbent: survey.map(sleeper => sleeper.height),
    voids: survey.map(sleeper => sleeper.gap),
    settled: List.filled(survey.size, 0),
  }
}

// Whether a sleeper is no further below its surveyed height than trains have lowered the stone
// under some sleeper within 8 of it, and its own stone has been moved by nothing else.
pub spec fn Rail.follows_stone(self, sleepers: [Sleeper], at: Int) -> Bool {
  0 <= at < sleepers.size
    and sleepers.size == @unbent.size
    and sleepers[at].stone_level() == @unbent[at] - @voids[at] - @settled[at]
    and any near in max(at - 8, 0)..min(at + 9, sleepers.size) {
      @unbent[at] - sleepers[at].height <= @settled[near]
    }
}

pub fn Rail.forget_voids(edit self, packed: Stretch) { @voids[packed.start..packed.end].fill(0) }

// Whether the stone is where it was, and each sleeper that followed it still does.
spec fn has_only_sagged(rail: Rail, before: [Sleeper], after: [Sleeper]) -> Bool {
  after.size == before.size and every at in 0..before.size {
    after[at].stone_level() == before[at].stone_level()
      and if rail.follows_stone(before, at) { rail.follows_stone(after, at) }
  }
}

// Lowers each hanging sleeper until it lies on the stone, or the rail is bent enough to hold it up.
// So the rail spans a short hollow, and follows a long one.
pub fn sag_rail(design: Design, rail: Rail, edit sleepers: [Sleeper]) {
  require rail.unbent.size == sleepers.size
  claim have_only_sunk(old sleepers, sleepers)
  claim has_only_sagged(rail, old sleepers, sleepers)

  weight = (F64(design.weight) / design.bending()).ceil().to_int() else panic("both have ranges")
  var sags = List.filled_by(sleepers.size, at => rail.unbent[at] - sleepers[at].height)

  // Each sleeper in turn is lowered to where its neighbors would hold it, and then those near any
  // that moved are looked at again.
  var unsettled = List.filled_by(sleepers.size, at => at), disturbed = List<Int>()
  while not unsettled.is_empty() {
    invariant have_only_sunk(old sleepers, sleepers)
    invariant has_only_sagged(rail, old sleepers, sleepers)
    invariant every at in 0..sleepers.size { sags[at] == rail.unbent[at] - sleepers[at].height }

    var listed_to = 0
    for at in unsettled {
      gap = sleepers[at].gap
      if gap == 0 or sleepers[at].is_on_bridge { continue }

      room = rail.room_to_sag(sags, at, gap)
      drop = min(free_drop(sags, at, weight) else room, room)
      if drop <= 0 { continue }

      sleepers[at].height -= drop
      sleepers[at].gap -= drop
      sags[at] += drop
      for near in max(at - 2, listed_to)..min(at + 3, sleepers.size) { disturbed.push(near) }
      listed_to = at + 3
    }

    swap(edit unsettled, edit disturbed)
    disturbed.clear()
  }
}

// Returns the most that a hanging sleeper may go down. The rail already bore its weight when it was
// surveyed, so that alone doesn't close a void: a sleeper follows its own stone, or a neighbor.
fn Rail.room_to_sag(self, sags: [Int], at: Size, gap: Depth) -> Int {
  require at < sags.size, sags.size == @unbent.size

  if @voids[at] == 0 { return gap }

  // That neighbor may be following another, so without the bound of the stone nearby, one low
  // sleeper would take a whole void down with it.
  neighbor = max(sags[max(at - 1, 0)], sags[min(at + 1, sags.size - 1)])
  nearby = @settled[max(at - beam.reach, 0)..min(at + beam.reach + 1, sags.size)]
  stone = nearby.max() else panic("it has the sleeper's own")
  min(max(gap - @voids[at], min(neighbor, stone) - sags[at]), gap)
}

// Returns how much further a sleeper must sag for the rail to hold it, or none if the rail is too
// short to bend. Forces are in units of the rail's `bending`. It's rounded up, or a stiff rail
// would be left floating over stone that has settled evenly.
fn free_drop(sags: [Int], at: Size, weight: Int) -> Int? {
  require at < sags.size

  // Away from the ends, the loop below comes to this.
  if 2 <= at < sags.size - 2 {
    outer = sags[at - 2] + sags[at + 2] - 4 * (sags[at - 1] + sags[at + 1])
    return (weight - outer).ceil_div(6) - sags[at]
  }

  var held = 0, stiffness = 0
  for bend in max(at - 1, 1)..min(at + 2, sags.size - 1) {
    lever = if bend == at { -2 } else { 1 }
    held += lever * (sags[bend - 1] - 2 * sags[bend] + sags[bend + 1])
    stiffness += lever * lever
  }

  if stiffness == 0 { none } else { (weight - held).ceil_div(stiffness) }
}
