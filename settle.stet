// The law by which the stone settles, and the sinking of the stone under each sleeper.

import ./design { Stone }
import ./survey { GaveWay, Looseness, Sleeper, have_only_sunk, max_depth, max_height }

// How many micrometers one axle would settle a sleeper's stone if that were firm, when it presses
// the ground down by `squeeze` micrometers. This is Guérin's power law.
pub fn firm_rate(stone: Stone, sleeper: Sleeper, squeeze: F64) -> F64 {
  if sleeper.is_on_bridge { return 0.0 }

  1e-6 * stone.rate * (squeeze / 1_000.0).pow(stone.exponent)
}

// How many micrometers a train settles stone that may be loose, if each axle has that `firm_rate`.
pub fn settlement(stone: Stone, looseness: Looseness, rate: F64, axles: Size) -> F64 {
  if_firm = F64(axles) * rate
  extra = stone.extra(looseness)
  decay = stone.loose_boost * if_firm / 1_000.0
  if extra == 0.0 or decay == 0.0 { return if_firm }

  // Settling uses up looseness. So as t goes from 0 to `decay`, the stone settles
  // (1 + extra) × e^-t times as fast as firm stone, until that has fallen to 1.
  while_loose = min(decay, extra.log1p())
  mean_boost = ((1.0 + extra) * -(-while_loose).expm1() + (decay - while_loose)) / decay
  if_firm * mean_boost
}

// Lowers the stone under each sleeper by the whole micrometers that it's owed, and leaves the
// fractions in `owed` for next time. Each drop is added to `settled`.
pub fn sink_stone(edit sleepers: [Sleeper], edit owed: [F64], edit settled: [Size]) {
  require owed.size == sleepers.size, settled.size == sleepers.size
  claim have_only_sunk(old sleepers, sleepers)
  claim if fails { sleepers == old sleepers and settled == old settled }
  claim every at in 0..sleepers.size {
    sleepers[at].height == (old sleepers)[at].height
      and settled[at] - (old settled)[at] == sleepers[at].gap - (old sleepers)[at].gap
  }

  // Track only gives way where it has stone, and that would be out of range.
  claim if fails GaveWay { sleeper: at } {
    at < sleepers.size
      and not sleepers[at].is_on_bridge
      and if owed[at].floor().to_int() is some(due) {
        sleepers[at].gap + due > max_depth or sleepers[at].stone_level() - due < -max_height
      }
  }

  var drops = List<Size>()
  for at, sleeper in sleepers {
    if sleeper.is_on_bridge {
      drops.push(0)
      continue
    }

    room = min(max_depth - sleeper.gap, sleeper.stone_level() + max_height)
    drop = owed[at].floor().to_int() else fail GaveWay { sleeper: at }
    if drop > room { fail GaveWay { sleeper: at } }
    drops.push(drop)
  }

  for at, drop in drops {
    edit sleeper = sleepers[at]
    if sleeper.is_on_bridge { continue }
    sleeper.gap += drop
    sleeper.looseness = max(sleeper.looseness - drop, 0)
    owed[at] -= F64(drop)
    settled[at] += drop
  }
}
