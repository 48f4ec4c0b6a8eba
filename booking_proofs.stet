// Proves that booking a day's visits doesn't change what was known of the days before. The library
// never runs any of this.

part of forecast

spec fn books_on(day: Int, before: Plan, after: Plan) -> Bool {
  is_alike(before, after) and adds_days(before.visits, after.visits, day, day + 1)
}

proof fn visits_go_in_turn(track: Track, first: [Visit], then: [Visit], day: Int) {
  claim if after_visits(track, first, day) is some(between) {
    identical(after_visits(track, first + then, day), after_visits(between, then, day))
  }

  if not then.is_empty() { visits_go_in_turn(track, first, then[..then.size - 1], day) }
}

proof fn other_days_change_nothing(
  track: Track,
  visits: [Visit],
  longer: [Visit],
  from: Int,
  to: Int,
  day: Int,
) {
  require adds_days(visits, longer, from, to), day < from or day >= to
  decreases longer.size
  claim identical(after_visits(track, longer, day), after_visits(track, visits, day))

  if longer.size > visits.size {
    other_days_change_nothing(track, visits, longer[..longer.size - 1], from, to, day)
  }
}

proof fn other_days_lift_nothing(
  visits: [Visit],
  longer: [Visit],
  from: Int,
  to: Int,
  first: Int,
  end: Int,
) {
  require adds_days(visits, longer, from, to), end <= from or first >= to
  claim every at: Int {
    allowed_lift(longer, at, first, end) == allowed_lift(visits, at, first, end)
  }
}

proof fn booking_keeps_track(start: Track, before: Plan, after: Plan, day: Size, days: Size) {
  require books_on(day, before, after), days <= day
  decreases days
  claim identical(track_after(start, after, days), track_after(start, before, days))

  if days > 0 {
    booking_keeps_track(start, before, after, day, days - 1)
    if track_after(start, before, days - 1) is some(dawn) {
      other_days_change_nothing(dawn, before.visits, after.visits, day, day + 1, days - 1)
    }
  }
}

proof fn booking_keeps_tracks(start: Track, before: Plan, after: Plan, day: Size) {
  require books_on(day, before, after)
  claim every days in 0..day + 1 {
    identical(track_after(start, after, days), track_after(start, before, days))
  } by {
    booking_keeps_track(start, before, after, day, days)
  }
}

proof fn booking_keeps_verdicts(start: Track, before: Plan, after: Plan, day: Size, made: Visit) {
  require books_on(day, before, after)
  claim every earlier in 0..day {
    is_good_morning(start, after, made.repair.stretch, earlier)
      == is_good_morning(start, before, made.repair.stretch, earlier)
  } by {
    booking_keeps_track(start, before, after, day, earlier)
    if track_after(start, before, earlier) is some(dawn) {
      other_days_change_nothing(dawn, before.visits, after.visits, day, day + 1, earlier)
    }
  }

  claim every days in 0..day + 1 {
    is_good_after(start, after, made.repair.stretch, days)
      == is_good_after(start, before, made.repair.stretch, days)
  }

  claim every earlier in -1..day {
    is_reworked(start.sleepers, after.visits, made, earlier)
      == is_reworked(start.sleepers, before.visits, made, earlier)
  } by {
    prove every at in made.repair.stretch.start..made.repair.stretch.end {
      is_repacked(start.sleepers, after.visits, at, made.day + 1, earlier + 1)
        == is_repacked(start.sleepers, before.visits, at, made.day + 1, earlier + 1)
    }
  }
}

proof fn booking_keeps_lives(
  lives: [Life],
  more: [Life],
  start: Track,
  before: Plan,
  after: Plan,
  day: Size,
  dawn: [Sleeper],
) {
  require books_on(day, before, after), more.size == after.visits.size, lives.is_prefix_of(more)
  require every i in lives.size..more.size { more[i] == unmade }
  require are_lives_so_far(lives, start, before, day, dawn)
  require none_is_reworked(lives, start.sleepers, before.visits, day - 1)
  claim are_lives_so_far(more, start, after, day, dawn)
  claim none_is_reworked(more, start.sleepers, after.visits, day - 1)

  prove every i, visit in after.visits {
    is_explained(more[i], visit, start, after, day)
      and (if more[i].ending is :holding {
        not is_reworked(start.sleepers, after.visits, visit, day - 1)
      })
      and every lived in visit.day..visit.day + more[i].days {
        lived < after.days
          and is_good_morning(start, after, visit.repair.stretch, lived)
          and is_good_after(start, after, visit.repair.stretch, lived + 1)
      }
  } by {
    booking_keeps_verdicts(start, before, after, day, visit)
  }
}

proof fn booking_keeps_following(
  earlier: [Sleeper],
  later: [Sleeper],
  visits: [Visit],
  longer: [Visit],
  day: Int,
  from: Int,
  to: Int,
) {
  require adds_days(visits, longer, day, day + 1),
    to <= day,
    could_follow(earlier, later, visits, from, to)
  claim could_follow(earlier, later, longer, from, to)
}

proof fn booking_keeps_reports(
  reports: [Report],
  counts: [Size],
  start: Track,
  before: Plan,
  after: Plan,
  day: Size,
  dawn: [Sleeper],
) {
  require books_on(day, before, after), are_counts(counts, start, before, day)
  require are_reports_so_far(reports, start, before, day),
    lead_to(start.sleepers, reports, dawn, before.visits, day)
  claim are_counts(counts, start, after, day)
  claim are_reports_so_far(reports, start, after, day)
  claim lead_to(start.sleepers, reports, dawn, after.visits, day)

  booking_keeps_tracks(start, before, after, day)
  prove every one in reports {
    could_follow(start.sleepers, one.profile, after.visits, 0, one.days)
      and could_follow(one.profile, dawn, after.visits, one.days, day)
  } by {
    booking_keeps_following(
      start.sleepers,
      one.profile,
      before.visits,
      after.visits,
      day,
      0,
      one.days,
    )
    booking_keeps_following(one.profile, dawn, before.visits, after.visits, day, one.days, day)
  }

  prove every j, later in reports {
    every i in 0..j {
      could_follow(reports[i].profile, later.profile, after.visits, reports[i].days, later.days)
    }
  } by {
    booking_keeps_following(
      reports[i].profile,
      later.profile,
      before.visits,
      after.visits,
      day,
      reports[i].days,
      later.days,
    )
  }
}

proof fn booking_keeps_shift(
  earlier: Int,
  dawn: Track,
  plan: Plan,
  visits: [Visit],
  longer: [Visit],
  day: Int,
) {
  require adds_days(visits, longer, day, day + 1),
    earlier < day,
    is_booked_on(earlier, dawn, plan, visits)
  claim is_booked_on(earlier, dawn, plan, longer)

  own = plan.visits.size
  prove longer[own..] == visits[own..] + longer[visits.size..]
  if plan.order is some(order) and after_visits(dawn, plan.visits, earlier) is some(seen) {
    prove resting_on(earlier, order.rest, seen.sleepers.size, plan.visits, longer)
      == resting_on(earlier, order.rest, seen.sleepers.size, plan.visits, visits)
  }
}

proof fn book_a_day_further(start: Track, plan: Plan, before: Plan, after: Plan, day: Size) {
  require day < plan.days,
    is_booked_up(before, start, plan, day),
    books_on(day, before, after),
    after.order is none
  require track_after(start, before, day) is some(dawn)
    and is_booked_on(day, dawn, plan, after.visits)
  claim is_booked_up(after, start, plan, day + 1)

  booking_keeps_tracks(start, before, after, day)
  prove every earlier in 0..day {
    track_after(start, after, earlier) is some(then)
      and is_booked_on(earlier, then, plan, after.visits)
  } by {
    if track_after(start, before, earlier) is some(was) {
      booking_keeps_shift(earlier, was, plan, before.visits, after.visits, day)
    }
  }
}
