// Counts the trains that pass, and works out how much settlement they've caused.
//
// Bending the rail is slow, and one train hardly changes the track. So the track is cut into
// sections, and each remembers what an axle does to it until it has moved by more than a step.
// Trains that differ only in length share that.

import ./design { Design, Stone }
import ./lengths { Lengths }
import ./settle { firm_rate, settlement }
import ./survey { Depth, GaveWay, Looseness, Sleeper, Stretch }
import ./wheels { Axle, Train, influence, peak_squeezes }

const section_size = 128

// One count holds no more different trains than this. Two that differ only in length are different
// trains, though they have one kind of axle.
const max_counted_trains = 256

// This bounds the memory if every train has a weight of its own. It's more than one count needs, or
// each count would push out just the axles that come next.
const max_remembered_axles = 2 * max_counted_trains

pub type Wear { sections: List<Section>, passed: Map<Train, Tally> }

// How often a train has passed, and the most that it settles any sleeper each time.
data Tally { times: Int, deepest: F64 } where times >= 1

type Section {
  stretch: Stretch,
  // The section and all that can influence it, as they lately were. `seen[0]` is sleeper `first`.
  first: Size,
  seen: List<Sleeper>,
  // What each kind of axle does if the track is as in `seen`.
  rates: Map<Axle, Rates>,
}

// What one axle does to a section, in micrometers.
data Rates {
  // How far it settles each sleeper on firm stone, with 0 for the others, and the most of those.
  firm: List<F64>,
  fastest_firm: F64,
  // The others, fastest first. A train doesn't settle these in proportion to its length.
  loose: List<Loose>,
  // Where each run of equally loose sleepers starts in `loose`. A run's first settles furthest
  // under a train of any length, so the search for the deepest can skip the rest of the run.
  run_starts: List<Size>,
}

// A sleeper on loose stone. `at` counts from the section's start. A train's first axle settles it
// by `first_rate`, and no later one by more.
data Loose { at: Size, looseness: Looseness, firm_rate: F64, first_rate: F64 }

// Whether none of a sleeper's lengths differs by more than `step`. Its other fields never change.
spec fn is_alike(seen: Sleeper, now: Sleeper, step: Depth) -> Bool {
  -step <= now.height - seen.height <= step
    and -step <= now.gap - seen.gap <= step
    and -step <= now.looseness - seen.looseness <= step
}

// Whether every section has seen the track as it is now, to within `step`.
pub spec fn Wear.is_fresh(self, sleepers: [Sleeper], step: Depth) -> Bool {
  every section in @sections {
    section.first + section.seen.size <= sleepers.size and every at in 0..section.seen.size {
      is_alike(section.seen[at], sleepers[section.first + at], step)
    }
  }
}

// Whether all that the sections remember of an axle is what it does to the track that they've seen.
pub spec fn Wear.remembers_truly(self, design: Design) -> Bool {
  every section in @sections {
    every axle, rates in section.rates {
      if find_rates(design, axle, section.stretch, section.first, section.seen) returns found {
        identical(rates, found)
      }
    }
  }
}

// Whether the same trains are waiting to be added up, each as many times.
pub spec fn Wear.has_same_count(self, other: Wear) -> Bool {
  every train: Train { identical(@passed.get(train), other.passed.get(train)) }
}

pub fn Wear.new(sleepers: [Sleeper]) -> Wear {
  claim result.is_fresh(sleepers, 0)

  var sections = List<Section>()
  for start in 0..sleepers.size by section_size {
    end = min(start + section_size, sleepers.size)
    first = max(start - influence, 0)
    seen = sleepers[first..min(end + influence, sleepers.size)]
    sections.push(Section { stretch: Stretch { start, end }, first, seen, rates: Map() })
  }

  Wear { sections, passed: Map() }
}

// Counts one train, and returns the most that it settles any sleeper, in micrometers.
pub fn Wear.count(edit self, design: Design, train: Train) -> F64 {
  claim if (old self).remembers_truly(design) { @remembers_truly(design) }

  if edit @passed.get(train) is some(tally) {
    tally.times += 1
    return tally.deepest
  }

  axle = train.axle()
  var deepest = 0.0
  for edit section in @sections {
    if not section.rates.has(axle) {
      if section.rates.size >= max_remembered_axles {
        section.rates.swap_remove(section.spare_axle(@passed))
      }

      section.rates[axle] = find_rates(design, axle, section.stretch, section.first, section.seen)
    }

    deepest = max(deepest, section.rates[axle].deepest_under(design.stone, train.axles))
  }

  @passed[train] = Tally { times: 1, deepest }
  deepest
}

// Returns the most that a train of these axles settles any sleeper of the section.
fn Rates.deepest_under(self, stone: Stone, axles: Size) -> F64 {
  var deepest = F64(axles) * @fastest_firm
  for start in @run_starts {
    one = @loose[start]
    if F64(axles) * one.first_rate <= deepest { break }  // Nor could any that's slower go deeper.
    deepest = max(deepest, settlement(stone, one.looseness, one.firm_rate, axles))
  }

  deepest
}

// Chooses an axle to forget. A timetable comes round again, so one of the last to be added is
// needed least soon.
fn Section.spare_axle(self, passed: Map<Train, Tally>) -> Axle {
  counted = Set.of(passed.keys().map(train => train.axle()))
  @rates.keys().last_where(axle => not counted.has(axle)) else panic("no count has that many")
}

// Undoes the last count of a train.
pub fn Wear.take_back(edit self, train: Train) {
  if @passed[train].times == 1 { @passed.swap_remove(train) } else { @passed[train].times -= 1 }
}

pub fn Wear.is_full(self) -> Bool { @passed.size >= max_counted_trains }

// Adds the settlement from the trains that were counted to `owed`. It leaves the count for
// `start_count` to end, since a track that gives way under that settlement has to keep its count.
pub fn Wear.add_up(self, stone: Stone, edit owed: [F64]) {
  var by_axle = Map<Axle, Lengths>()
  for train, tally in @passed {
    by_axle.get_or_insert_by(train.axle(), () => Lengths()).add(train.axles, tally.times)
  }

  for section in @sections {
    edit own = owed[section.stretch.start..section.stretch.end]
    for axle, lengths in by_axle {
      rates = section.rates[axle]
      for at, rate in rates.firm { own[at] += lengths.axles() * rate }
      for one in rates.loose {
        own[one.at] += lengths.total_settlement(stone, one.looseness, one.firm_rate)
      }
    }
  }
}

pub fn Wear.start_count(edit self) { @passed.clear() }

// Forgets the rates of each section that has moved by more than `step` since they were found.
pub fn Wear.notice(edit self, sleepers: [Sleeper], step: Depth) {
  require @passed.is_empty()
  claim @is_fresh(sleepers, step)

  for edit section in @sections { section.notice(sleepers, step) }
}

// The same, when nothing has changed outside one stretch. A shift may make thousands of small
// repairs, so each can't afford to look at the whole track.
pub fn Wear.notice_within(edit self, changed: Stretch, sleepers: [Sleeper], step: Depth) {
  require @passed.is_empty()

  for edit section in @sections {
    if section.first < changed.end and changed.start < section.first + section.seen.size {
      section.notice(sleepers, step)
    }
  }
}

fn Section.notice(edit self, sleepers: [Sleeper], step: Depth) {
  now = sleepers[@first..@first + @seen.size]
  if has_moved(@seen, now, step) {
    @seen.copy_from(now)
    @rates.clear()
  }
}

fn has_moved(seen: [Sleeper], now: [Sleeper], step: Depth) -> Bool {
  require seen.size == now.size
  claim result == not every at in 0..seen.size { is_alike(seen[at], now[at], step) }

  for at, before in seen {
    if (now[at].height - before.height).abs() > step
        or (now[at].gap - before.gap).abs() > step
        or (now[at].looseness - before.looseness).abs() > step {
      return true
    }
  }

  false
}

fn find_rates(design: Design, axle: Axle, stretch: Stretch, first: Size, seen: [Sleeper]) -> Rates {
  own = Stretch { start: stretch.start - first, end: stretch.end - first }
  squeezes = peak_squeezes(design, axle, seen, own) catch e {
    fail GaveWay { sleeper: first + e.sleeper }
  }

  var firm = List.filled(squeezes.size, 0.0), loose = List<Loose>()
  for at, sleeper in seen[own.start..own.end] {
    rate = firm_rate(design.stone, sleeper, squeezes[at])
    if sleeper.looseness == 0 {
      firm[at] = rate
    } else {
      first_rate = (1.0 + design.stone.extra(sleeper.looseness)) * rate
      loose.push(Loose { at, looseness: sleeper.looseness, firm_rate: rate, first_rate })
    }
  }

  loose.sort_by(one => -one.first_rate)

  fastest_firm = firm.max() else panic("no section is empty")
  Rates { firm, fastest_firm, run_starts: find_run_starts(loose), loose }
}

// Level track that has just been repacked is all one run, which is what keeps it quick.
fn find_run_starts(loose: [Loose]) -> List<Size> {
  var starts = List<Size>()
  for i, one in loose {
    if i == 0 or one.looseness != loose[i - 1].looseness { starts.push(i) }
  }

  starts
}
