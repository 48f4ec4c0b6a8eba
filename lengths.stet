// Adds up what trains do to the stone when they differ only in length, without going through them
// all at every sleeper.

import ./design { Stone }
import ./settle { settlement }
import ./survey { Looseness }

// While a train's decay is at most `short_decay`, `terms` of a series are as exact as a float.
const short_decay = 0.05
const terms = 8

pub type Lengths {
  passes: List<Passes> = [],
  longest: Size = 0,
  // Over all the trains, the sums of axles^1 / 1!, axles^2 / 2! and so on.
  powers: [F64; terms] = [0.0; terms],
}

data Passes { axles: Size, times: Int }

pub fn Lengths.new() -> Lengths { Lengths {} }

pub fn Lengths.add(edit self, axles: Size, times: Int) {
  @passes.push(Passes { axles, times })
  @longest = max(@longest, axles)
  var power = F64(times)
  for i in 0..terms {
    power *= F64(axles) / F64(i + 1)
    @powers[i] += power
  }
}

// Firm stone only feels this total.
pub fn Lengths.axles(self) -> F64 { @powers[0] }

// Returns the sum of the trains' `settlement`, if each meets the same looseness.
pub fn Lengths.total_settlement(self, stone: Stone, looseness: Looseness, rate: F64) -> F64 {
  extra = stone.extra(looseness)
  decay = stone.loose_boost * rate / 1_000.0  // For each axle.

  // A train is too long for the series, or may use up the looseness. This way is slow but rare,
  // since few such trains pass before the stone has settled by a step, or is firm.
  if F64(@longest) * decay > min(short_decay, extra / (1.0 + extra)) {
    return @passes.sum(one => F64(one.times) * settlement(stone, looseness, rate, one.axles))
  }

  // No train uses up the looseness, so each settles the stone by
  // (1 + extra) × rate × (1 - e^-(decay × axles)) / decay. As a series, that needs only `powers`.
  var sum = 0.0
  for i in reverse 0..terms { sum = @powers[i] - decay * sum }
  (1.0 + extra) * rate * sum
}
