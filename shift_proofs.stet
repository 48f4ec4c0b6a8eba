// Proves that a shift books what its rule says, and that there's only one such answer, whatever the
// table's clearances. The library never runs any of this.

part of shift

proof fn filled_is_right(
  booked: [Job],
  jobs: [Job],
  order: StandingOrder,
  sleepers: [Sleeper],
  limits: [Limit],
  due: [Bool],
) {
  require are_the_jobs(jobs, order, sleepers, limits, due), is_filled(booked, jobs, order.length)
  claim is_right_shift(booked.map(job => job.stretch), order, sleepers, limits, due)
}

proof fn places_count_up(piece: Stretch, taken: [Bool], length: Int, at: Int) {
  require is_piece(piece, taken, length), piece.start <= at < piece.end
  decreases at - piece.start
  claim place_in_piece(taken, length, at) == at - piece.start

  if at > piece.start { places_count_up(piece, taken, length, at - 1) }
}

proof fn pieces_are_apart(one: Stretch, other: Stretch, taken: [Bool], length: Int) {
  require is_piece(one, taken, length), is_piece(other, taken, length)
  claim one == other or one.end <= other.start or other.end <= one.start

  if one.start <= other.start < one.end { places_count_up(one, taken, length, other.start) }
  if other.start <= one.start < other.end { places_count_up(other, taken, length, one.start) }
}

pub proof fn shifts_ignore_clearances(
  booked: [Stretch],
  rebooked: [Stretch],
  order: StandingOrder,
  sleepers: [Sleeper],
  limits: [Limit],
  others: [Limit],
  resting: [Bool],
) {
  spec due = due_sleepers(order, sleepers, limits, resting)

  require differ_only_in_clearances(limits, others),
    is_right_shift(booked, order, sleepers, limits, due)
  require is_right_shift(
    rebooked,
    order,
    sleepers,
    others,
    due_sleepers(order, sleepers, others, resting),
  )

  claim booked == rebooked

  defects_ignore_clearances(sleepers, limits, others)
  prove due_sleepers(order, sleepers, others, resting) == due
  prove every job: Stretch {
    slowest_due(sleepers, limits, due, job.start, job.end)
      == slowest_due(sleepers, others, due, job.start, job.end)
  }

  shifts_agree_from(0, booked, rebooked, order, sleepers, limits, due)
}

// Two right shifts that begin with the same `done` jobs go on alike.
proof fn shifts_agree_from(
  done: Int,
  booked: [Stretch],
  rebooked: [Stretch],
  order: StandingOrder,
  sleepers: [Sleeper],
  limits: [Limit],
  due: [Bool],
) {
  require is_right_shift(booked, order, sleepers, limits, due),
    is_right_shift(rebooked, order, sleepers, limits, due)
  require 0 <= done <= min(booked.size, rebooked.size), booked[..done] == rebooked[..done]
  decreases booked.size - done
  claim booked == rebooked

  if done < booked.size {
    next_job_is_kept(done, booked, rebooked, order, sleepers, limits, due)
  }

  if done < rebooked.size {
    next_job_is_kept(done, rebooked, booked, order, sleepers, limits, due)
  }

  if done < booked.size {
    shifts_agree_from(done + 1, booked, rebooked, order, sleepers, limits, due)
  }
}

// The job that one of them books next would fit in the other too, so that can't pass it over.
proof fn next_job_is_kept(
  done: Int,
  booked: [Stretch],
  rebooked: [Stretch],
  order: StandingOrder,
  sleepers: [Sleeper],
  limits: [Limit],
  due: [Bool],
) {
  require is_right_shift(booked, order, sleepers, limits, due),
    is_right_shift(rebooked, order, sleepers, limits, due)
  require 0 <= done < booked.size, done <= rebooked.size, booked[..done] == rebooked[..done]
  claim done < rebooked.size and not outranks(booked[done], rebooked[done], sleepers, limits, due)

  job = booked[done]
  if done == rebooked.size or outranks(job, rebooked[done], sleepers, limits, due) {
    prove every one in rebooked[..done] { outranks(one, job, sleepers, limits, due) }
    prove every one in rebooked[done..] { outranks(job, one, sleepers, limits, due) }
    prove rebooked.sum(one => if outranks(one, job, sleepers, limits, due) {
      size_of(one)
    } else {
      0
    }) == covered_by(rebooked[..done])

    prove covered_by(booked[..done]) + size_of(job) <= covered_by(booked)
  }
}
