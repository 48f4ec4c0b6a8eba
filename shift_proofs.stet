// Proves that a shift has only one right answer, whatever the table's clearances. The library never
// runs any of this.

part of shift

pub proof fn shifts_ignore_clearances(
  booked: [Stretch],
  rebooked: [Stretch],
  order: StandingOrder,
  sleepers: [Sleeper],
  limits: [Limit],
  others: [Limit],
  resting: [Bool],
) {
  spec due = due_sleepers(order, sleepers, limits, resting)

  require differ_only_in_clearances(limits, others),
    is_right_shift(booked, order, sleepers, limits, due)
  require is_right_shift(
    rebooked,
    order,
    sleepers,
    others,
    due_sleepers(order, sleepers, others, resting),
  )

  claim booked == rebooked

  defects_ignore_clearances(sleepers, limits, others)
  prove due_sleepers(order, sleepers, others, resting) == due
  prove every job: Stretch {
    slowest_due(sleepers, limits, due, job.start, job.end)
      == slowest_due(sleepers, others, due, job.start, job.end)
  }

  shifts_agree_from(0, booked, rebooked, order, sleepers, limits, due)
}

// Two right shifts that begin with the same `done` jobs go on alike.
proof fn shifts_agree_from(
  done: Int,
  booked: [Stretch],
  rebooked: [Stretch],
  order: StandingOrder,
  sleepers: [Sleeper],
  limits: [Limit],
  due: [Bool],
) {
  require is_right_shift(booked, order, sleepers, limits, due),
    is_right_shift(rebooked, order, sleepers, limits, due)
  require 0 <= done <= min(booked.size, rebooked.size), booked[..done] == rebooked[..done]
  decreases booked.size - done
  claim booked == rebooked

  if done < booked.size {
    next_job_is_kept(done, booked, rebooked, order, sleepers, limits, due)
  }

  if done < rebooked.size {
    next_job_is_kept(done, rebooked, booked, order, sleepers, limits, due)
  }

  if done < booked.size {
    shifts_agree_from(done + 1, booked, rebooked, order, sleepers, limits, due)
  }
}

// The job that one of them books next would fit in the other too, so that can't pass it over.
proof fn next_job_is_kept(
  done: Int,
  booked: [Stretch],
  rebooked: [Stretch],
  order: StandingOrder,
  sleepers: [Sleeper],
  limits: [Limit],
  due: [Bool],
) {
  require is_right_shift(booked, order, sleepers, limits, due),
    is_right_shift(rebooked, order, sleepers, limits, due)
  require 0 <= done < booked.size, done <= rebooked.size, booked[..done] == rebooked[..done]
  claim done < rebooked.size and not outranks(booked[done], rebooked[done], sleepers, limits, due)

  job = booked[done]
  if done == rebooked.size or outranks(job, rebooked[done], sleepers, limits, due) {
    prove every one in rebooked[..done] { outranks(one, job, sleepers, limits, due) }
    prove every one in rebooked[done..] { outranks(job, one, sleepers, limits, due) }
    prove rebooked.sum(one => if outranks(one, job, sleepers, limits, due) {
      size_of(one)
    } else {
      0
    }) == covered_by(rebooked[..done])

    prove covered_by(booked[..done]) + size_of(job) <= covered_by(booked)
  }
}
