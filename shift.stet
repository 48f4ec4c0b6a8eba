// Chooses where the machine works on one shift of a standing order.

part shift_rules, shift_proofs

import ./limits {
  Limit, Speed, Trigger, defect_speed, defects_ignore_clearances, differ_only_in_clearances,
  has_defect, is_slower, slower_of, slowest_found,
}
import ./survey { Depth, Sleeper, Stretch }

pub type Positive = Size where it >= 1

// A machine that comes at regular intervals, and repairs what it finds.
pub data StandingOrder {
  // A sleeper is due a repair if one of these, or a row of the table, finds its defect there.
  triggers: List<Trigger>,
  // The day of the first shift.
  first_day: Size,
  // The days from each shift to the next.
  interval: Positive,
  // The most sleepers that one shift's visits may cover in all.
  length: Positive,
  // How many sleepers are taken on each side of one that's due.
  margin: Size,
  // A sleeper isn't due on the day when a visit has covered it, or for this many days after.
  rest: Size,
  // As in a repair, for each of the visits.
  lift_limit: Depth,
  chord: Size,
}

// `speed` is the lowest of the rows that find their defects at the job's due sleepers, if any do.
data Job { stretch: Stretch, speed: Speed? }

pub fn StandingOrder.has_shift_on(self, day: Size) -> Bool {
  day >= @first_day and (day - @first_day) % @interval == 0
}

// Returns the stretches that a shift books, in the order that they're to be repaired.
pub fn StandingOrder.book(
  self,
  sleepers: [Sleeper],
  limits: [Limit],
  resting: [Bool],
) -> List<Stretch> {
  require resting.size == sleepers.size
  spec are_due = due_sleepers(self, sleepers, limits, resting)

  // A shift books just what the rule says, in the order that it says.
  claim is_right_shift(result, self, sleepers, limits, are_due)

  // The machine never overruns its shift, or goes over a sleeper twice.
  claim covered_by(result) <= @length
  claim every j, one in result {
    every i in 0..j { result[i].end <= one.start or one.end <= result[i].start }
  }

  // It isn't sent where nothing is due, or where there's only bridge.
  claim every one in result { has_work(one, sleepers, are_due) }

  // Nor does it stay at home while a sleeper that it could repack is due.
  claim every at, sleeper in sleepers {
    if are_due[at] and not sleeper.is_on_bridge { not result.is_empty() }
  }

  due = List.filled_by(sleepers.size, at => not resting[at] and @calls_for(sleepers, limits, at))
  prove due == are_due
  var jobs = @find_jobs(sleepers, limits, due)
  jobs.sort_with(ranks_before)
  prove are_ranked(jobs)
  booked = fill_shift(jobs, @length)
  proof filled_is_right(booked, jobs, self, sleepers, limits, due)
  stretches = booked.map(job => job.stretch)
  prove every j, one in stretches {
    every i in 0..j {
      stretches[i].end <= one.start or one.end <= stretches[i].start
    }
  } by {
    pieces_are_apart(stretches[i], one, widened(due, @margin), @length)
  }

  stretches
}

// Returns the jobs in order along the track.
fn StandingOrder.find_jobs(self, sleepers: [Sleeper], limits: [Limit], due: [Bool]) -> List<Job> {
  require due.size == sleepers.size
  claim are_the_jobs(result, self, sleepers, limits, due)
  claim every at, sleeper in sleepers {
    if due[at] and not sleeper.is_on_bridge { not result.is_empty() }
  }

  cut_runs(widen(due, @margin), @length)
    .filter(stretch => is_worth_making(stretch, sleepers, due))
    .map(stretch => Job { stretch, speed: lowest_speed(stretch, sleepers, limits, due) })
}

// Whether a trigger or a row finds its defect at a sleeper. Being in a clearance doesn't count.
fn StandingOrder.calls_for(self, sleepers: [Sleeper], limits: [Limit], at: Size) -> Bool {
  require at < sleepers.size
  claim result == is_called_for(self, sleepers, limits, at)

  @triggers.any(trigger => trigger.defect.is_found(trigger.size, sleepers, at))
    or defect_speed(sleepers, limits, at) is not none
}

// Marks each sleeper that's within `margin` of a due one.
fn widen(due: [Bool], margin: Size) -> List<Bool> {
  claim result == widened(due, margin)

  var taken = List.filled(due.size, false), end = 0
  for at, is_due in due {
    invariant taken.size == due.size and 0 <= end <= min(at + margin, due.size)
    invariant every k in 0..due.size {
      taken[k] == any near in 0..at { due[near] and near - margin <= k <= near + margin }
    }

    invariant every k in max(at - margin, 0)..end { taken[k] }

    if not is_due { continue }
    start = max(at - margin, end)
    end = min(at + margin + 1, due.size)
    taken[start..end].fill(true)
  }

  taken
}

// Cuts each run of taken sleepers, from its start, into stretches of `length` and a remainder.
fn cut_runs(taken: [Bool], length: Positive) -> List<Stretch> {
  claim every piece in result { is_piece(piece, taken, length) }
  claim every at in 0..taken.size {
    if taken[at] {
      any piece in result { piece.has(at) }
    }
  }

  claim every piece: Stretch {
    if is_piece(piece, taken, length) { result.has(piece) }
  }

  claim every j, piece in result {
    every i in 0..j { result[i].start < piece.start }
  }

  var pieces = List<Stretch>(), start = 0
  while start < taken.size {
    invariant place_in_piece(taken, length, start) == 0 or start >= taken.size or not taken[start]
    invariant every piece: Stretch {
      if is_piece(piece, taken, length) and piece.start < start { pieces.has(piece) }
    }

    var end = start + 1
    if taken[start] {
      while end < taken.size and taken[end] and end - start < length {
        invariant every at in start..end {
          taken[at] and place_in_piece(taken, length, at) == at - start
        }

        end += 1
      }

      pieces.push(Stretch { start, end })
    }

    start = end
  }

  pieces
}

fn is_worth_making(stretch: Stretch, sleepers: [Sleeper], due: [Bool]) -> Bool {
  claim result == has_work(stretch, sleepers, due)

  due[stretch.start..stretch.end].has(true)
    and sleepers[stretch.start..stretch.end].any(sleeper => not sleeper.is_on_bridge)
}

fn lowest_speed(stretch: Stretch, sleepers: [Sleeper], limits: [Limit], due: [Bool]) -> Speed? {
  claim result == slowest_due(sleepers, limits, due, stretch.start, stretch.end)

  var lowest: Speed? = none
  for at in stretch.start..stretch.end {
    if due[at] and defect_speed(sleepers, limits, at) is some(speed) {
      lowest = min(lowest else speed, speed)
    }
  }

  lowest
}

fn ranks_before(job: Job, other: Job) -> Bool {
  claim result == is_more_urgent(job, other)

  if job.speed == other.speed { return job.stretch.start < other.stretch.start }
  speed = job.speed else return false
  other_speed = other.speed else return true
  speed < other_speed
}

// Books each job in turn that fits in what's left of the shift.
fn fill_shift(jobs: [Job], length: Positive) -> List<Job> {
  claim if are_ranked(jobs) { is_filled(result, jobs, length) }

  var booked = List<Job>(), left: Int = length
  for i, job in jobs {
    invariant left == length - booked.sum(one => size_of(one.stretch))
    invariant if are_ranked(jobs) { is_filled(booked, jobs[..i], length) }

    size = job.stretch.end - job.stretch.start
    if size <= left {
      booked.push(job)
      left -= size
    }
  }

  booked
}
