// Proves that a shift has only one right answer, whatever the table's clearances. The library never
// runs any of this.

part of shift

pub proof fn shifts_ignore_clearances(
  booked: [Stretch],
  rebooked: [Stretch],
  order: StandingOrder,
  sleepers: [Sleeper],
  limits: [Limit],
  others: [Limit],
  resting: [Bool],
) {
  spec due = due_sleepers(order, sleepers, limits, resting)

  require differ_only_in_clearances(limits, others),
    is_right_shift(booked, order, sleepers, limits, due)
  require is_right_shift(
    rebooked,
    order,
    sleepers,
    others,
    due_sleepers(order, sleepers, others, resting),
  )

  claim booked == rebooked

  defects_ignore_clearances(sleepers, limits, others)
  prove due_sleepers(order, sleepers, others, resting) == due
  prove every job: Stretch {
    slowest_due(sleepers, limits, due, job.start, job.end)
      == slowest_due(sleepers, others, due, job.start, job.end)
  } by {
    ranks_ignore_clearances(sleepers, limits, others, due, job.start, job.end)
  }

  prove is_right_shift(rebooked, order, sleepers, limits, due)
  shifts_agree_from(0, booked, rebooked, order, sleepers, limits, due)
}

proof fn ranks_ignore_clearances(
  sleepers: [Sleeper],
  limits: [Limit],
  others: [Limit],
  due: [Bool],
  start: Int,
  end: Int,
) {
  require differ_only_in_clearances(limits, others)
  decreases max(end - start, 0)
  claim slowest_due(sleepers, limits, due, start, end)
    == slowest_due(sleepers, others, due, start, end)

  defects_ignore_clearances(sleepers, limits, others)
  if start < end {
    ranks_ignore_clearances(sleepers, limits, others, due, start, end - 1)
  }
}

// Two right shifts that begin with the same `done` jobs go on alike.
proof fn shifts_agree_from(
  done: Int,
  booked: [Stretch],
  rebooked: [Stretch],
  order: StandingOrder,
  sleepers: [Sleeper],
  limits: [Limit],
  due: [Bool],
) {
  require is_right_shift(booked, order, sleepers, limits, due),
    is_right_shift(rebooked, order, sleepers, limits, due)
  require 0 <= done <= min(booked.size, rebooked.size), booked[..done] == rebooked[..done]
  decreases booked.size - done
  claim booked == rebooked

  if done < booked.size {
    next_job_is_kept(done, booked, rebooked, order, sleepers, limits, due)
  }

  if done < rebooked.size {
    next_job_is_kept(done, rebooked, booked, order, sleepers, limits, due)
  }

  if done < booked.size {
    pieces_are_apart(booked[done], rebooked[done], widened(due, order.margin), order.length)
    prove booked[done] == rebooked[done]
    shifts_agree_from(done + 1, booked, rebooked, order, sleepers, limits, due)
  }
}

// The job that one of them books next would fit in the other too, so that can't pass it over.
proof fn next_job_is_kept(
  done: Int,
  booked: [Stretch],
  rebooked: [Stretch],
  order: StandingOrder,
  sleepers: [Sleeper],
  limits: [Limit],
  due: [Bool],
) {
  require is_right_shift(booked, order, sleepers, limits, due),
    is_right_shift(rebooked, order, sleepers, limits, due)
  require 0 <= done < booked.size, done <= rebooked.size, booked[..done] == rebooked[..done]
  claim done < rebooked.size and not outranks(booked[done], rebooked[done], sleepers, limits, due)

  job = booked[done]
  if done == rebooked.size or outranks(job, rebooked[done], sleepers, limits, due) {
    prove every one in rebooked[..done] { outranks(one, job, sleepers, limits, due) }
    prove every one in rebooked[done..] { outranks(job, one, sleepers, limits, due) }
    prove not rebooked.has(job)
    prove rebooked.sum(one => if outranks(one, job, sleepers, limits, due) {
      size_of(one)
    } else {
      0
    }) == covered_by(rebooked[..done])

    prove covered_by(booked[..done]) + size_of(job) <= covered_by(booked)
  }
}
