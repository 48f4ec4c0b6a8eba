// Proves that each day of a forecast keeps its lives, reports and counts right. The library never
// runs any of this.

part of forecast

// Whether the repairs that still hold have been counted up to `day`, and none has been past it.
spec fn are_counted_to(day: Int, lives: [Life], visits: [Visit]) -> Bool {
  lives.size == visits.size and every i in 0..lives.size {
    if lives[i].ending is :holding {
      visits[i].day + lives[i].days == day
    } else {
      lives[i].days == 0 or visits[i].day + lives[i].days <= day
    }
  }
}

// What's known of the lives after `days` days, when the track is as in `sleepers`.
spec fn are_lives_so_far(
  lives: [Life],
  start: Track,
  plan: Plan,
  days: Int,
  sleepers: [Sleeper],
) -> Bool {
  are_counted_to(days, lives, plan.visits)
    and last_as_said(lives, start, plan)
    and are_explained(lives, start, plan, days)
    and every i, visit in plan.visits {
      if lives[i].ending is :holding {
        is_unrestricted(sleepers, plan.limits, visit.repair.stretch)
      }
    }
}

// The same, of the reports.
spec fn are_reports_so_far(reports: [Report], start: Track, plan: Plan, days: Int) -> Bool {
  are_as_asked(reports, plan, 1, days)
    and show_the_track(reports, start, plan)
    and follow_on(start.sleepers, reports, plan.visits)
    and every one in reports {
      one.days <= days and are_needed(one.restrictions, one.profile, plan.limits)
    }
}

// Whether the profile after `days` days could follow from the start, and from every report so far.
spec fn lead_to(
  start: [Sleeper],
  reports: [Report],
  now: [Sleeper],
  visits: [Visit],
  days: Int,
) -> Bool {
  could_follow(start, now, visits, 0, days)
    and every one in reports { could_follow(one.profile, now, visits, one.days, days) }
}

// Whether one of a day's visits repacks some of a stretch.
spec fn is_worked(sleepers: [Sleeper], visits: [Visit], stretch: Stretch, day: Int) -> Bool {
  any at in stretch.start..stretch.end { is_repacked(sleepers, visits, at, day, day + 1) }
}

proof fn marks_show_rework(
  sleepers: [Sleeper],
  last_visited: [Int],
  visits: [Visit],
  made: Visit,
  day: Int,
) {
  require last_visited.size == sleepers.size, are_last_visits(last_visited, visits, day + 1)
  claim is_half_marked(sleepers, last_visited, made) == is_reworked(sleepers, visits, made, day)
}

// A repair only becomes reworked on a later day when some of its stone is repacked.
proof fn rework_takes_work(sleepers: [Sleeper], visits: [Visit], made: Visit, day: Int) {
  claim if day <= made.day { not is_reworked(sleepers, visits, made, day) }
  claim if not is_worked(sleepers, visits, made.repair.stretch, day) {
    is_reworked(sleepers, visits, made, day) == is_reworked(sleepers, visits, made, day - 1)
  }
}

// Bridges stay where they are, so rework is the same on the track as it is now and as it began.
// Nor does any begin on a day with no visits.
proof fn compare_rework(start: [Sleeper], now: [Sleeper], visits: [Visit], day: Int) {
  require now.size == start.size,
    every at in 0..start.size { now[at].is_on_bridge == start[at].is_on_bridge }
  claim every made in visits {
    is_reworked(start, visits, made, day) == is_reworked(now, visits, made, day)
      and is_reworked(start, visits, made, day - 1) == is_reworked(now, visits, made, day - 1)
  }

  claim every made in visits {
    if is_reworked(start, visits, made, day) {
      made.day < day
        and (is_reworked(start, visits, made, day - 1) or any visit in visits { visit.day == day })
    }
  } by {
    rework_takes_work(start, visits, made, day)
  }
}

proof fn follows_a_day_more(
  first: [Sleeper],
  dawn: [Sleeper],
  dusk: [Sleeper],
  visits: [Visit],
  from: Int,
  day: Int,
) {
  require from <= day, could_follow(first, dawn, visits, from, day)
  require could_follow(dawn, dusk, visits, day, day + 1)
  claim could_follow(first, dusk, visits, from, day + 1)
}

proof fn lead_a_day_further(
  start: [Sleeper],
  reports: [Report],
  dawn: [Sleeper],
  dusk: [Sleeper],
  visits: [Visit],
  day: Size,
) {
  require lead_to(start, reports, dawn, visits, day), every one in reports { one.days <= day }
  require could_follow(dawn, dusk, visits, day, day + 1)
  claim lead_to(start, reports, dusk, visits, day + 1)

  prove every one in reports { could_follow(one.profile, dusk, visits, one.days, day + 1) } by {
    follows_a_day_more(one.profile, dawn, dusk, visits, one.days, day)
  }
}
