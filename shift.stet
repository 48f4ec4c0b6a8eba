// Chooses where the machine works on one shift of a standing order.

import ./limits { Limit, Speed, Trigger, required_speed }
import ./survey { Depth, Sleeper, Stretch }

pub type Positive = Size where it >= 1

// A machine that comes at regular intervals, and repairs what it finds.
pub data StandingOrder {
  // A sleeper is due a repair if one of these applies to it, or if it needs a restriction.
  triggers: List<Trigger>,
  // The day of the first shift.
  first_day: Size,
  // The days from each shift to the next.
  interval: Positive,
  // The most sleepers that one shift's visits may cover in all.
  length: Positive,
  // How many sleepers are taken on each side of one that's due.
  margin: Size,
  // A sleeper isn't due on the day when a visit has covered it, or for this many days after.
  rest: Size,
  // As in a repair, for each of the visits.
  lift_limit: Depth,
  chord: Size,
}

// `speed` is the lowest that the table requires at the job's due sleepers, if it requires any.
data Job { stretch: Stretch, speed: Speed? }

pub fn StandingOrder.has_shift_on(self, day: Size) -> Bool {
  day >= @first_day and (day - @first_day) % @interval == 0
}

// Returns the stretches that a shift books, in the order that they're to be repaired.
pub fn StandingOrder.book(
  self,
  sleepers: [Sleeper],
  limits: [Limit],
  resting: [Bool],
) -> List<Stretch> {
  require resting.size == sleepers.size

  due = List.filled_by(sleepers.size, at => not resting[at] and @calls_for(sleepers, limits, at))
  var jobs = cut_runs(widen(due, @margin), @length)
    .filter(stretch => is_worth_making(stretch, sleepers, due))
    .map(stretch => Job { stretch, speed: lowest_speed(stretch, sleepers, limits, due) })
  jobs.sort_with(ranks_before)
  fill_shift(jobs, @length)
}

// Whether a trigger applies to a sleeper, or it needs a restriction.
fn StandingOrder.calls_for(self, sleepers: [Sleeper], limits: [Limit], at: Size) -> Bool {
  require at < sleepers.size

  @triggers.any(trigger => trigger.defect.is_found(trigger.size, sleepers, at))
    or required_speed(sleepers, limits, at) is not none
}

// Marks each sleeper that's within `margin` of a due one.
fn widen(due: [Bool], margin: Size) -> List<Bool> {
  var taken = List.filled(due.size, false), end = 0
  for at, is_due in due {
    if not is_due { continue }
    start = max(at - margin, end)
    end = min(at + margin + 1, due.size)
    taken[start..end].fill(true)
  }

  taken
}

// Cuts each run of taken sleepers, from its start, into stretches of `length` and a remainder.
fn cut_runs(taken: [Bool], length: Positive) -> List<Stretch> {
  var pieces = List<Stretch>(), start = 0
  while start < taken.size {
    var end = start + 1
    if taken[start] {
      while end < taken.size and taken[end] and end - start < length { end += 1 }
      pieces.push(Stretch { start, end })
    }

    start = end
  }

  pieces
}

fn is_worth_making(stretch: Stretch, sleepers: [Sleeper], due: [Bool]) -> Bool {
  due[stretch.start..stretch.end].has(true)
    and sleepers[stretch.start..stretch.end].any(sleeper => not sleeper.is_on_bridge)
}

fn lowest_speed(stretch: Stretch, sleepers: [Sleeper], limits: [Limit], due: [Bool]) -> Speed? {
  var lowest: Speed? = none
  for at in stretch.start..stretch.end {
    if due[at] and required_speed(sleepers, limits, at) is some(speed) {
      lowest = min(lowest else speed, speed)
    }
  }

  lowest
}

fn ranks_before(job: Job, other: Job) -> Bool {
  if job.speed == other.speed { return job.stretch.start < other.stretch.start }
  speed = job.speed else return false
  other_speed = other.speed else return true
  speed < other_speed
}

// Books each job in turn that fits in what's left of the shift.
fn fill_shift(jobs: [Job], length: Positive) -> List<Stretch> {
  var booked = List<Stretch>(), left: Int = length
  for job in jobs {
    size = job.stretch.end - job.stretch.start
    if size <= left {
      booked.push(job.stretch)
      left -= size
    }
  }

  booked
}
