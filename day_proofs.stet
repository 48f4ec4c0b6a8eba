// Proves that each step of a day leads from one stage to the next. The library never runs any of
// this.

part of forecast

// Whether one of a day's visits repacks some of a stretch.
spec fn is_worked(sleepers: [Sleeper], visits: [Visit], stretch: Stretch, day: Int) -> Bool {
  any at in stretch.start..stretch.end { is_repacked(sleepers, visits, at, day, day + 1) }
}

proof fn marks_show_rework(
  sleepers: [Sleeper],
  last_visited: [Int],
  visits: [Visit],
  made: Visit,
  day: Int,
) {
  require last_visited.size == sleepers.size, are_last_visits(last_visited, visits, day + 1)
  claim is_half_marked(sleepers, last_visited, made) == is_reworked(sleepers, visits, made, day)
}

// A repair only becomes reworked on a later day when some of its stone is repacked.
proof fn rework_takes_work(sleepers: [Sleeper], visits: [Visit], made: Visit, day: Int) {
  claim if day <= made.day { not is_reworked(sleepers, visits, made, day) }
  claim if not is_worked(sleepers, visits, made.repair.stretch, day) {
    is_reworked(sleepers, visits, made, day) == is_reworked(sleepers, visits, made, day - 1)
  }
}

// Bridges stay where they are, so rework is the same on the track as it is now and as it began.
// Nor does any begin on a day with no visits.
proof fn compare_rework(start: [Sleeper], now: [Sleeper], visits: [Visit], day: Int) {
  require now.size == start.size,
    every at in 0..start.size { now[at].is_on_bridge == start[at].is_on_bridge }
  claim every made in visits {
    is_reworked(start, visits, made, day) == is_reworked(now, visits, made, day)
      and is_reworked(start, visits, made, day - 1) == is_reworked(now, visits, made, day - 1)
  }

  claim every made in visits {
    if is_reworked(start, visits, made, day) {
      made.day < day
        and (is_reworked(start, visits, made, day - 1) or any visit in visits { visit.day == day })
    }
  } by {
    rework_takes_work(start, visits, made, day)
  }
}

proof fn follows_a_day_more(
  first: [Sleeper],
  dawn: [Sleeper],
  dusk: [Sleeper],
  visits: [Visit],
  from: Int,
  day: Int,
) {
  require from <= day, could_follow(first, dawn, visits, from, day)
  require could_follow(dawn, dusk, visits, day, day + 1)
  claim could_follow(first, dusk, visits, from, day + 1)
}

proof fn lead_a_day_further(progress: Progress, day: Size) {
  spec (reports, visits, dusk) = (progress.reports, progress.visits, progress.track.sleepers)

  require progress.has_records_for(day), progress.has_evening_track(day)

  claim lead_to(progress.start.sleepers, reports, dusk, visits, day + 1)

  if track_after(progress.start, progress.dated(), day) is some(dawn) {
    prove every one in reports { could_follow(one.profile, dusk, visits, one.days, day + 1) } by {
      follows_a_day_more(one.profile, dawn.sleepers, dusk, visits, one.days, day)
    }
  }
}

// A shift that's right for the track as it stands is the one that the plan calls for.
proof fn shift_is_booked(progress: Progress, shift: [Visit], day: Size) {
  spec (plan, visits) = (progress.plan, progress.visits)

  require progress.has_made_dated_visits(day), progress.is_shift_for(day, shift)

  claim track_after(progress.start, progress.dated(), day) is some(dawn)
    and is_booked_on(day, dawn, plan, visits + shift)

  own = plan.visits.size
  prove visits[own..].filter(visit => visit.day == day).is_empty()
  prove (visits + shift)[own..] == visits[own..] + shift
  prove shift.filter(visit => visit.day == day) == shift
  if track_after(progress.start, progress.dated(), day) is some(dawn) {
    other_days_change_nothing(dawn, plan.visits, visits, 0, day, day)
  }

  if plan.order is some(order) {
    prove resting_by_marks(progress.last_visited, order.rest, day)
      == resting_on(day, order.rest, progress.track.sleepers.size, plan.visits, visits + shift)
  }
}

proof fn shift_is_worked(before: Progress, after: Progress, shift: [Visit], day: Size) {
  require day < before.plan.days, before.has_made_dated_visits(day), before.is_shift_for(day, shift)
  require after_visits(before.track, shift, day) is some(now) and identical(now, after.track)
  require could_follow(before.track.sleepers, after.track.sleepers, shift, day, day + 1)
  require marks_day(before.last_visited, after.last_visited, shift, day)
  require after.visits == before.visits + shift
  require after.lives.size == after.visits.size, before.lives.is_prefix_of(after.lives)
  require every i in before.lives.size..after.lives.size { after.lives[i] == unmade }
  require identical(after.start, before.start), after.plan == before.plan
  require after.reports == before.reports, after.counts == before.counts
  require after.inspection.limits == before.inspection.limits
  claim after.has_worked_shift(day)

  (start, earlier, later) = (before.start, before.dated(), after.dated())
  shift_is_booked(before, shift, day)
  booking_keeps_tracks(start, earlier, later, day)
  book_a_day_further(start, before.plan, earlier, later, day)
  if track_after(start, earlier, day) is some(dawn) {
    visits_go_in_turn(dawn, before.visits, shift, day)
    booking_keeps_lives(before.lives, after.lives, start, earlier, later, day, dawn.sleepers)
    booking_keeps_reports(before.reports, before.counts, start, earlier, later, day, dawn.sleepers)
  }

  prove after.has_marks_for(day + 1)
  prove after.has_morning_track(day)
}

// A morning when no machine came needs no judging.
proof fn morning_can_be_judged(progress: Progress, day: Size) {
  spec (start, visits) = (progress.start, progress.visits)

  require progress.has_worked_shift(day)

  claim none_is_reworked(progress.lives, progress.track.sleepers, visits, day - 1)
  claim if every visit in visits { visit.day != day } { progress.has_morning_lives(day) }

  compare_rework(start.sleepers, progress.track.sleepers, visits, day)
  if track_after(start, progress.dated(), day) is some(dawn) {
    no_visits_change_nothing(dawn, visits, day)
  }
}

proof fn no_visits_change_nothing(track: Track, visits: [Visit], day: Int) {
  claim if every visit in visits { visit.day != day } {
    after_visits(track, visits, day) is some(same) and identical(same, track)
  }

  if not visits.is_empty() {
    no_visits_change_nothing(track, visits[..visits.size - 1], day)
  }
}

proof fn morning_is_judged(before: Progress, after: Progress, day: Size) {
  spec (visits, sleepers) = (before.visits, before.track.sleepers)

  require before.has_worked_shift(day), after.lives.size == visits.size
  require identical(after.start, before.start), after.plan == before.plan, after.visits == visits
  require every i, visit in visits {
    is_judged(before.lives[i], after.lives[i], visit, visits, before.plan.limits, day, sleepers)
  }

  claim after.has_morning_lives(day)

  compare_rework(before.start.sleepers, sleepers, visits, day)
  prove every visit in visits {
    is_good_morning(before.start, before.dated(), visit.repair.stretch, day)
      == is_unrestricted(sleepers, before.plan.limits, visit.repair.stretch)
  }
}
