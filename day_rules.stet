// What's known at each stage of a day, and what the claims of its steps mean. The library never
// runs any of this.

part of forecast

spec fn Progress.is_at_dawn(self, day: Size) -> Bool {
  @has_visits_for(day)
    and @has_marks_for(day)
    and @has_track_after(day)
    and @has_lives_after(day)
    and @has_records_for(day)
}

spec fn Progress.has_made_dated_visits(self, day: Size) -> Bool {
  @has_visits_for(day)
    and @has_marks_for(day + 1)
    and @has_morning_track(day)
    and @has_lives_after(day)
    and @has_records_for(day)
}

spec fn Progress.has_worked_shift(self, day: Size) -> Bool {
  @has_visits_for(day + 1)
    and @has_marks_for(day + 1)
    and @has_morning_track(day)
    and @has_lives_after(day)
    and @has_records_for(day)
}

spec fn Progress.has_judged_morning(self, day: Size) -> Bool {
  @has_visits_for(day + 1)
    and @has_marks_for(day + 1)
    and @has_morning_track(day)
    and @has_morning_lives(day)
    and @has_records_for(day)
}

spec fn Progress.has_run_traffic(self, day: Size) -> Bool {
  @has_visits_for(day + 1)
    and @has_marks_for(day + 1)
    and @has_evening_track(day)
    and @has_morning_lives(day)
    and @has_records_for(day)
}

spec fn Progress.has_judged_evening(self, day: Size) -> Bool {
  @has_visits_for(day + 1)
    and @has_marks_for(day + 1)
    and @has_evening_track(day)
    and @has_lives_after(day + 1)
    and @has_records_for(day)
    and @inspection.sleepers == @track.sleepers
}

// The plan with the visits that are booked so far in place of its order.
spec fn Progress.dated(self) -> Plan { Plan { ..@plan, visits: @visits, order: none } }

spec fn Progress.has_visits_for(self, days: Size) -> Bool {
  is_booked_up(@dated(), @start, @plan, days)
}

spec fn Progress.has_marks_for(self, days: Int) -> Bool {
  @last_visited.size == @start.sleepers.size and are_last_visits(@last_visited, @visits, days)
}

spec fn Progress.has_track_after(self, days: Size) -> Bool {
  track_after(@start, @dated(), days) is some(now) and identical(now, @track)
}

spec fn Progress.has_morning_track(self, day: Size) -> Bool {
  track_after(@start, @dated(), day) is some(dawn)
    and after_visits(dawn, @visits, day) is some(now)
    and identical(now, @track)
    and could_follow(dawn.sleepers, @track.sleepers, @visits, day, day + 1)
}

spec fn Progress.has_evening_track(self, day: Size) -> Bool {
  @has_track_after(day + 1)
    and track_after(@start, @dated(), day) is some(dawn)
    and could_follow(dawn.sleepers, @track.sleepers, @visits, day, day + 1)
}

spec fn Progress.has_lives_after(self, days: Size) -> Bool {
  track_after(@start, @dated(), days) is some(then)
    and are_lives_so_far(@lives, @start, @dated(), days, then.sleepers)
    and none_is_reworked(@lives, @start.sleepers, @visits, days - 1)
}

// Whether the lives that have ended are as they'll stay, and the rest are good when a day's
// machines have left.
spec fn Progress.has_morning_lives(self, day: Size) -> Bool {
  are_counted_to(day, @lives, @visits)
    and last_as_said(@lives, @start, @dated())
    and every i, visit in @visits {
      if @lives[i].ending is :holding {
        is_good_morning(@start, @dated(), visit.repair.stretch, day)
          and every when in visit.day..day + 1 {
            not is_reworked(@start.sleepers, @visits, visit, when)
          }
      } else {
        is_explained(@lives[i], visit, @start, @dated(), day + 1)
      }
    }
}

spec fn Progress.has_records_for(self, days: Size) -> Bool {
  @inspection.limits == @plan.limits
    and are_counts(@counts, @start, @dated(), days)
    and are_reports_so_far(@reports, @start, @dated(), days)
    and track_after(@start, @dated(), days) is some(then)
    and lead_to(@start.sleepers, @reports, then.sleepers, @visits, days)
}

// Whether the repairs that still hold have been counted up to `day`, and none has been past it.
spec fn are_counted_to(day: Int, lives: [Life], visits: [Visit]) -> Bool {
  lives.size == visits.size and every i in 0..lives.size {
    if lives[i].ending is :holding {
      visits[i].day + lives[i].days == day
    } else {
      lives[i].days == 0 or visits[i].day + lives[i].days <= day
    }
  }
}

// What's known of the lives after `days` days, when the track is as in `sleepers`.
spec fn are_lives_so_far(
  lives: [Life],
  start: Track,
  plan: Plan,
  days: Int,
  sleepers: [Sleeper],
) -> Bool {
  are_counted_to(days, lives, plan.visits)
    and last_as_said(lives, start, plan)
    and are_explained(lives, start, plan, days)
    and every i, visit in plan.visits {
      if lives[i].ending is :holding {
        is_unrestricted(sleepers, plan.limits, visit.repair.stretch)
      }
    }
}

// The same, of the reports.
spec fn are_reports_so_far(reports: [Report], start: Track, plan: Plan, days: Int) -> Bool {
  are_as_asked(reports, plan, 1, days)
    and show_the_track(reports, start, plan)
    and follow_on(start.sleepers, reports, plan.visits)
    and every one in reports {
      one.days <= days and are_needed(one.restrictions, one.profile, plan.limits)
    }
}

// Whether the profile after `days` days could follow from the start, and from every report so far.
spec fn lead_to(
  start: [Sleeper],
  reports: [Report],
  now: [Sleeper],
  visits: [Visit],
  days: Int,
) -> Bool {
  could_follow(start, now, visits, 0, days)
    and every one in reports { could_follow(one.profile, now, visits, one.days, days) }
}

// Whether `shift` is what the order books on the track as it stands, or empty if it isn't its day.
spec fn Progress.is_shift_for(self, day: Size, shift: [Visit]) -> Bool {
  order = @plan.order else return shift.is_empty()
  if day < order.first_day or (day - order.first_day) % order.interval != 0 {
    return shift.is_empty()
  }

  resting = resting_by_marks(@last_visited, order.rest, day)
  is_shift(shift, order, @track.sleepers, @plan.limits, resting)
    and every visit in shift { visit.day == day }
}

// What `resting_on` comes to, when it's read from each sleeper's last visit.
spec fn resting_by_marks(last_visited: [Int], rest: Int, day: Int) -> [Bool] {
  last_visited.map(last => last != unvisited and day - last <= rest)
}

// Whether a visit's life is as it should be when a day's machines have left.
spec fn is_judged(
  before: Life,
  after: Life,
  visit: Visit,
  visits: [Visit],
  limits: [Limit],
  day: Int,
  sleepers: [Sleeper],
) -> Bool {
  is_good = is_unrestricted(sleepers, limits, visit.repair.stretch)
  if visit.day == day {
    after.days == 0
      and if is_good { after.ending is :holding } else { after.ending is :ineffective }
  } else if before.ending is :holding and is_reworked(sleepers, visits, visit, day) {
    after.days == before.days and after.ending is :reworked
  } else if before.ending is :holding and not is_good {
    after.days == before.days and after.ending is :restricted
  } else {
    after == before
  }
}

// Whether a life has gained a day just if it was holding and its stretch is still good.
spec fn is_aged(before: Life, after: Life, is_good: Bool) -> Bool {
  if before.ending is :holding and is_good {
    after.ending is :holding and after.days == before.days + 1
  } else if before.ending is :holding {
    after.ending is :restricted and after.days == before.days
  } else {
    after == before
  }
}

// Whether `after` has the day at each sleeper that one of its visits covers, and no other change.
spec fn marks_day(before: [Int], after: [Int], visits: [Visit], day: Int) -> Bool {
  after.size == before.size and every at, last in before {
    after[at] == if any visit in visits { visit.works_on(at, day, day + 1) } { day } else { last }
  }
}

// Whether each sleeper has the last of the first `days` days when a visit covered it, if any did.
spec fn are_last_visits(last_visited: [Int], visits: [Visit], days: Int) -> Bool {
  every at, last in last_visited {
    (last == unvisited
        or (last < days and any visit in visits { visit.works_on(at, last, last + 1) }))
      and every visit in visits { not visit.works_on(at, last + 1, days) }
  }
}

// Whether no repair that still holds had been reworked when `day`'s machines left.
spec fn none_is_reworked(lives: [Life], sleepers: [Sleeper], visits: [Visit], day: Int) -> Bool {
  lives.size == visits.size and every i, visit in visits {
    if lives[i].ending is :holding { not is_reworked(sleepers, visits, visit, day) }
  }
}

// Whether a sleeper has stone, and was last visited after `day`.
spec fn is_marked(sleepers: [Sleeper], last_visited: [Int], at: Int, day: Int) -> Bool {
  is_on_stone(sleepers, at) and at < last_visited.size and last_visited[at] > day
}

// What `is_reworked` comes to, when it's read from each sleeper's last visit.
spec fn is_half_marked(sleepers: [Sleeper], last_visited: [Int], made: Visit) -> Bool {
  own = range_list(made.repair.stretch.start, made.repair.stretch.end)
  stone = own.count(at => is_on_stone(sleepers, at))
  stone > 0 and 2 * own.count(at => is_marked(sleepers, last_visited, at, made.day)) >= stone
}
