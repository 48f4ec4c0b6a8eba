// Counts the trains that pass, and works out how much settlement they've caused.
//
// Bending the rail is slow, and one train hardly changes the track. So the track is cut into
// sections, and each remembers what a train does to it until it has moved by more than a step.

import ./design { Design }
import ./settle { settlement }
import ./survey { Depth, GaveWay, Sleeper, Stretch }
import ./wheels { Train, influence, peak_squeezes }

const section_size = 128

// No more different trains than this are counted at once.
const max_kinds = 256

// This bounds the memory if every train has a weight of its own. It's more than one count needs, or
// each count would push out just the trains that come next.
const max_remembered = 2 * max_kinds

pub type Wear { sections: List<Section>, passed: Map<Train, Tally> }

// How often a train has passed, and the most that it settles any sleeper each time.
data Tally { times: Int, deepest: F64 } where times >= 1

type Section {
  stretch: Stretch,
  // The section and all that can influence it, as they lately were. `seen[0]` is sleeper `first`.
  first: Size,
  seen: List<Sleeper>,
  // What each train does if the track is as in `seen`.
  rates: Map<Train, Rates>,
}

// How far a train settles each sleeper of a section, and the most that it settles any.
data Rates { each: List<F64>, deepest: F64 }

// Whether none of a sleeper's lengths differs by more than `step`. Its other fields never change.
spec fn is_alike(seen: Sleeper, now: Sleeper, step: Depth) -> Bool {
  -step <= now.height - seen.height <= step
    and -step <= now.gap - seen.gap <= step
    and -step <= now.looseness - seen.looseness <= step
}

// Whether every section has seen the track as it is now, to within `step`.
pub spec fn Wear.is_fresh(self, sleepers: [Sleeper], step: Depth) -> Bool {
  every section in @sections {
    section.first + section.seen.size <= sleepers.size and every at in 0..section.seen.size {
      is_alike(section.seen[at], sleepers[section.first + at], step)
    }
  }
}

// Whether all that the sections remember of a train is what it does to the track that they've seen.
pub spec fn Wear.remembers_truly(self, design: Design) -> Bool {
  every section in @sections {
    every train, rates in section.rates {
      if find_rates(design, train, section.stretch, section.first, section.seen) returns found {
        identical(rates, found)
      }
    }
  }
}

// Whether the same trains are waiting to be added up, each as many times.
pub spec fn Wear.has_same_count(self, other: Wear) -> Bool {
  every train: Train { identical(@passed.get(train), other.passed.get(train)) }
}

pub fn Wear.new(sleepers: [Sleeper]) -> Wear {
  claim result.is_fresh(sleepers, 0)

  var sections = List<Section>()
  for start in 0..sleepers.size by section_size {
    end = min(start + section_size, sleepers.size)
    first = max(start - influence, 0)
    seen = sleepers[first..min(end + influence, sleepers.size)]
    sections.push(Section { stretch: Stretch { start, end }, first, seen, rates: Map() })
  }

  Wear { sections, passed: Map() }
}

// Counts one train, and returns the most that it settles any sleeper, in micrometers.
pub fn Wear.count(edit self, design: Design, train: Train) -> F64 {
  claim if (old self).remembers_truly(design) { @remembers_truly(design) }

  if edit @passed.get(train) is some(tally) {
    tally.times += 1
    return tally.deepest
  }

  var deepest = 0.0
  for edit section in @sections {
    if not section.rates.has(train) {
      if section.rates.size >= max_remembered {
        section.rates.swap_remove(section.spare_train(@passed))
      }

      section.rates[train] = find_rates(design, train, section.stretch, section.first, section.seen)
    }

    deepest = max(deepest, section.rates[train].deepest)
  }

  @passed[train] = Tally { times: 1, deepest }
  deepest
}

// Chooses a train to forget. A timetable comes round again, so one of the last to be added is
// needed least soon.
fn Section.spare_train(self, passed: Map<Train, Tally>) -> Train {
  @rates.keys().last_where(train => not passed.has(train)) else panic("a full count is collected")
}

// Undoes the last count of a train.
pub fn Wear.take_back(edit self, train: Train) {
  if @passed[train].times == 1 { @passed.swap_remove(train) } else { @passed[train].times -= 1 }
}

pub fn Wear.is_full(self) -> Bool { @passed.size >= max_kinds }

// Adds the settlement from the trains that were counted to `owed`, and starts a new count.
pub fn Wear.collect(edit self, edit owed: [F64]) {
  @add_up(edit owed)
  @start_count()
}

pub fn Wear.add_up(self, edit owed: [F64]) {
  for section in @sections {
    for train, tally in @passed {
      for i, rate in section.rates[train].each {
        owed[section.stretch.start + i] += F64(tally.times) * rate
      }
    }
  }
}

pub fn Wear.start_count(edit self) { @passed.clear() }

// Forgets the rates of each section that has moved by more than `step` since they were found.
pub fn Wear.notice(edit self, sleepers: [Sleeper], step: Depth) {
  require @passed.is_empty()
  claim @is_fresh(sleepers, step)

  for edit section in @sections { section.notice(sleepers, step) }
}

// The same, when nothing has changed outside one stretch. A shift may make thousands of small
// repairs, so each can't afford to look at the whole track.
pub fn Wear.notice_within(edit self, changed: Stretch, sleepers: [Sleeper], step: Depth) {
  require @passed.is_empty()

  for edit section in @sections {
    if section.first < changed.end and changed.start < section.first + section.seen.size {
      section.notice(sleepers, step)
    }
  }
}

fn Section.notice(edit self, sleepers: [Sleeper], step: Depth) {
  now = sleepers[@first..@first + @seen.size]
  if has_moved(@seen, now, step) {
    @seen.copy_from(now)
    @rates.clear()
  }
}

fn has_moved(seen: [Sleeper], now: [Sleeper], step: Depth) -> Bool {
  require seen.size == now.size
  claim result == not every at in 0..seen.size { is_alike(seen[at], now[at], step) }

  for at, before in seen {
    if (now[at].height - before.height).abs() > step
        or (now[at].gap - before.gap).abs() > step
        or (now[at].looseness - before.looseness).abs() > step {
      return true
    }
  }

  false
}

fn find_rates(
  design: Design,
  train: Train,
  stretch: Stretch,
  first: Size,
  seen: [Sleeper],
) -> Rates {
  own = Stretch { start: stretch.start - first, end: stretch.end - first }
  squeezes = peak_squeezes(design, train, seen, own) catch e {
    fail GaveWay { sleeper: first + e.sleeper }
  }

  each = List.filled_by(squeezes.size, i => {
    settlement(design.stone, seen[own.start + i], squeezes[i], train.axles)
  })

  Rates { each, deepest: each.max() else panic("no section is empty") }
}
