// Proves that dating the booked visits by hand changes nothing. A forecast's claims leave room for
// only one answer, and both plans get the same claims. The library never runs any of this.

part of forecast

// The booked visits, added after the plan's own with the order taken away, give exactly the same
// reports, lives and counts.
pub proof fn bookings_replay(start: Track, plan: Plan) {
  claim if forecast(start, plan) returns found
      and forecast(start, plan.with_booked(found.booked)) returns again {
    again.reports == found.reports
      and again.lives == found.all_lives()
      and again.counts == found.counts
      and again.booked.is_empty()
  }

  // Nor is that plan ever refused.
  claim if forecast(start, plan) returns found {
    not (forecast(start, plan.with_booked(found.booked)) fails _)
  }

  if forecast(start, plan) returns found {
    dated = plan.with_booked(found.booked)
    bookings_are_on_track(start, plan, dated)
    if forecast(start, dated) returns again {
      no_order_books_nothing(start, dated, dated.with_booked(again.booked), dated.days)

      // Neither life could be the longer, since the other's ending would then fall within it.
      lives_are_unique(found.all_lives(), again.lives, start, dated)
      reports_are_unique(found.reports, again.reports, start, dated)
    } else if forecast(start, dated) fails :gave_way(collapse) {
      never_gives_way(start, dated, collapse.day)
    }
  }
}

proof fn never_gives_way(start: Track, plan: Plan, day: Size) {
  require plan.order is none,
    every earlier in 0..plan.days { track_after(start, plan, earlier + 1) is not none }
  claim every so_far: Plan {
    if day < plan.days and is_booked_up(so_far, start, plan, day + 1) {
      not gives_way_on(day, start, so_far)
    }
  } by {
    no_order_books_nothing(start, plan, so_far, day + 1)
    prove track_after(start, plan, day + 1) is not none
  }
}

proof fn no_order_books_nothing(start: Track, plan: Plan, dated: Plan, days: Size) {
  require plan.order is none, is_booked_up(dated, start, plan, days)
  claim dated == plan

  if dated.visits.size > plan.visits.size {
    first = dated.visits[plan.visits.size]
    prove track_after(start, dated, first.day) is some(dawn)
      and is_booked_on(first.day, dawn, plan, dated.visits)
  }
}

proof fn made_visits_fit(track: Track, visits: [Visit], day: Int) {
  claim if after_visits(track, visits, day) is some(after) {
    after.sleepers.size == track.sleepers.size and every visit in visits {
      if visit.day == day {
        visit.repair.stretch.start <= visit.repair.stretch.end <= track.sleepers.size
      }
    }
  }

  if not visits.is_empty() { made_visits_fit(track, visits[..visits.size - 1], day) }
}

proof fn track_keeps_its_size(start: Track, plan: Plan, days: Size) {
  decreases days
  claim if track_after(start, plan, days) is some(then) {
    then.sleepers.size == start.sleepers.size
  }

  if days > 0 {
    track_keeps_its_size(start, plan, days - 1)
    if track_after(start, plan, days - 1) is some(dawn) {
      made_visits_fit(dawn, plan.visits, days - 1)
    }
  }
}

proof fn bookings_are_on_track(start: Track, plan: Plan, dated: Plan) {
  require is_booked_up(dated, start, plan, plan.days),
    are_on_track(plan.visits, start.sleepers.size)
  require every day in 0..plan.days { track_after(start, dated, day + 1) is not none }
  claim are_on_track(dated.visits, start.sleepers.size)

  prove every i, visit in dated.visits {
    visit.repair.stretch.start <= visit.repair.stretch.end <= start.sleepers.size
  } by {
    if i >= plan.visits.size {
      prove track_after(start, dated, visit.day + 1) is not none
      track_keeps_its_size(start, dated, visit.day)
      if track_after(start, dated, visit.day) is some(dawn) {
        made_visits_fit(dawn, dated.visits, visit.day)
      }
    }
  }
}

proof fn lives_are_unique(lives: [Life], others: [Life], start: Track, plan: Plan) {
  require last_as_said(lives, start, plan), are_explained(lives, start, plan, plan.days)
  require last_as_said(others, start, plan), are_explained(others, start, plan, plan.days)
  claim lives == others
}

proof fn reports_are_unique(reports: [Report], others: [Report], start: Track, plan: Plan) {
  require are_as_asked(reports, plan, 0, plan.days), show_the_track(reports, start, plan)
  require are_as_asked(others, plan, 0, plan.days), show_the_track(others, start, plan)
  require every one in reports + others { are_needed(one.restrictions, one.profile, plan.limits) }
  claim reports == others

  prove every one in reports {
    every twin in others {
      if twin.days == one.days { twin == one }
    }
  } by {
    needs_are_unique(one.restrictions, twin.restrictions, one.profile, plan.limits)
  }

  same_members_sorted(reports, others, (a, b) => a.days < b.days)
}
