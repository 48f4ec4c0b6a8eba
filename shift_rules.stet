// What a shift's claims mean. The library never runs any of this.

part of shift

spec fn is_called_for(order: StandingOrder, sleepers: [Sleeper], limits: [Limit], at: Int) -> Bool {
  0 <= at < sleepers.size
    and (slowest_found(sleepers, limits, at) is not none
      or any trigger in order.triggers { has_defect(trigger.defect, trigger.size, sleepers, at) })
}

// A sleeper is due if a trigger or a row of the table finds its defect there, unless it's resting.
pub spec fn due_sleepers(
  order: StandingOrder,
  sleepers: [Sleeper],
  limits: [Limit],
  resting: [Bool],
) -> [Bool] {
  range_list(0, sleepers.size)
    .map(at => is_called_for(order, sleepers, limits, at) and not is_set(resting, at))
}

spec fn is_set(marks: [Bool], at: Int) -> Bool { 0 <= at < marks.size and marks[at] }

// Each due sleeper is taken with the margin on both sides, as far as the track goes.
spec fn widened(due: [Bool], margin: Int) -> [Bool] {
  range_list(0, due.size)
    .map(at => any near in 0..due.size { due[near] and near - margin <= at <= near + margin })
}

// Counts along each run of taken sleepers from 0, and starts again after every `length` of them.
spec fn place_in_piece(taken: [Bool], length: Int, at: Int) -> Int {
  decreases max(at, 0)

  if not is_set(taken, at - 1) { return 0 }
  next = place_in_piece(taken, length, at - 1) + 1
  if next == length { 0 } else { next }
}

spec fn size_of(stretch: Stretch) -> Int { stretch.end - stretch.start }

// Whether a stretch is one of those that a run is cut into: a shift's length, or the remainder.
spec fn is_piece(stretch: Stretch, taken: [Bool], length: Int) -> Bool {
  0 < size_of(stretch) <= length
    and (every at in stretch.start..stretch.end { is_set(taken, at) })
    and place_in_piece(taken, length, stretch.start) == 0
    and (size_of(stretch) == length or not is_set(taken, stretch.end))
}

// Whether a stretch is on the track, has a due sleeper, and isn't wholly on a bridge.
spec fn has_work(stretch: Stretch, sleepers: [Sleeper], due: [Bool]) -> Bool {
  stretch.end <= sleepers.size
    and (any at in stretch.start..stretch.end { is_set(due, at) })
    and any at in stretch.start..stretch.end { not sleepers[at].is_on_bridge }
}

spec fn is_job(stretch: Stretch, order: StandingOrder, sleepers: [Sleeper], due: [Bool]) -> Bool {
  is_piece(stretch, widened(due, order.margin), order.length) and has_work(stretch, sleepers, due)
}

// The lowest speed of the rows that find their defects at due sleepers from `start` up to `end`.
spec fn slowest_due(
  sleepers: [Sleeper],
  limits: [Limit],
  due: [Bool],
  start: Int,
  end: Int,
) -> Speed? {
  decreases max(end - start, 0)

  if end <= start { return none }
  others = slowest_due(sleepers, limits, due, start, end - 1)
  if is_set(due, end - 1) and end <= sleepers.size {
    slower_of(others, slowest_found(sleepers, limits, end - 1))
  } else {
    others
  }
}

// The slower job comes first, and if they tie, the one nearer the start of the track.
spec fn outranks(
  job: Stretch,
  other: Stretch,
  sleepers: [Sleeper],
  limits: [Limit],
  due: [Bool],
) -> Bool {
  speed = slowest_due(sleepers, limits, due, job.start, job.end)
  other_speed = slowest_due(sleepers, limits, due, other.start, other.end)
  is_slower(speed, other_speed) or (speed == other_speed and job.start < other.start)
}

spec fn covered_by(booked: [Stretch]) -> Int { booked.sum(one => size_of(one)) }

// Whether what's booked are jobs, in order of rank and within the shift's length, and every other
// job was too long for what was left when its turn came.
pub spec fn is_right_shift(
  booked: [Stretch],
  order: StandingOrder,
  sleepers: [Sleeper],
  limits: [Limit],
  due: [Bool],
) -> Bool {
  covered_by(booked) <= order.length
    and (every one in booked { is_job(one, order, sleepers, due) })
    and (every j, one in booked {
      every i in 0..j { outranks(booked[i], one, sleepers, limits, due) }
    })
    and every job: Stretch {
      if is_job(job, order, sleepers, due) and not booked.has(job) {
        booked.sum(one => if outranks(one, job, sleepers, limits, due) { size_of(one) } else { 0 })
            + size_of(job)
          > order.length
      }
    }
}

// The terms below are for the claims of the module's own steps.

// What `outranks` comes to, when the speeds have been worked out.
spec fn is_more_urgent(job: Job, other: Job) -> Bool {
  is_slower(job.speed, other.speed)
    or (job.speed == other.speed and job.stretch.start < other.stretch.start)
}

spec fn are_ranked(jobs: [Job]) -> Bool {
  every j, job in jobs {
    every i in 0..j { is_more_urgent(jobs[i], job) }
  }
}

// Whether each job is listed once, with its speed, and nothing else is.
spec fn are_the_jobs(
  jobs: [Job],
  order: StandingOrder,
  sleepers: [Sleeper],
  limits: [Limit],
  due: [Bool],
) -> Bool {
  (every job in jobs {
    is_job(job.stretch, order, sleepers, due)
      and job.speed == slowest_due(sleepers, limits, due, job.stretch.start, job.stretch.end)
  })
    and (every j, job in jobs {
      every i in 0..j { jobs[i].stretch.start != job.stretch.start }
    })
    and every stretch: Stretch {
      if is_job(stretch, order, sleepers, due) {
        any job in jobs { job.stretch == stretch }
      }
    }
}

// How much of the shift is used before a job's turn.
spec fn used_before(job: Job, booked: [Job]) -> Int {
  booked.sum(one => if is_more_urgent(one, job) { size_of(one.stretch) } else { 0 })
}

spec fn is_filled(booked: [Job], jobs: [Job], length: Int) -> Bool {
  booked.sum(one => size_of(one.stretch)) <= length
    and are_ranked(booked)
    and (every one in booked { jobs.has(one) })
    and every job in jobs {
      booked.has(job) or used_before(job, booked) + size_of(job.stretch) > length
    }
}
