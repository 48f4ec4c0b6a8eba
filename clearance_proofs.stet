// Proves that a plan's clearances don't change what happens to the track. Each day starts from the
// same track, so its shift books the same visits. The library never runs any of this.

part of forecast

// A clearance never changes a height, or which visits an order books.
pub proof fn clearances_change_no_work(start: Track, plan: Plan, other: Plan) {
  require is_same_but_for_clearances(plan, other)
  claim if forecast(start, plan) returns found and forecast(start, other) returns again {
    found.booked.map(one => one.visit) == again.booked.map(one => one.visit)
      and every one in found.reports {
        every twin in again.reports {
          if twin.days == one.days { twin.profile == one.profile }
        }
      }
  }

  if forecast(start, plan) returns found and forecast(start, other) returns again {
    dated = plan.with_booked(found.booked)
    redated = other.with_booked(again.booked)
    prove every days in 0..plan.days + 1 {
      agree_for(days, start, plan.visits.size, dated, redated)
    } by {
      plans_agree(days, start, plan, other, dated, redated)
    }

    prove agree_for(plan.days, start, plan.visits.size, dated, redated)
    prove dated.visits[plan.visits.size..] == found.booked.map(one => one.visit)
    prove redated.visits[plan.visits.size..] == again.booked.map(one => one.visit)
  }
}

// Whether the first `days` days book the same visits, after the `own` dated ones, and leave the
// same track.
spec fn agree_for(days: Size, start: Track, own: Size, dated: Plan, redated: Plan) -> Bool {
  own <= min(dated.visits.size, redated.visits.size)
    and dated.visits[own..].filter(visit => visit.day < days)
      == redated.visits[own..].filter(visit => visit.day < days)
    and identical(track_after(start, dated, days), track_after(start, redated, days))
}

proof fn plans_agree(
  days: Size,
  start: Track,
  plan: Plan,
  other: Plan,
  dated: Plan,
  redated: Plan,
) {
  require is_same_but_for_clearances(plan, other), days <= plan.days
  require is_booked_up(dated, start, plan, plan.days),
    is_booked_up(redated, start, other, plan.days)
  decreases days
  claim agree_for(days, start, plan.visits.size, dated, redated)

  if days > 0 {
    day = days - 1
    booked = dated.visits[plan.visits.size..]
    rebooked = redated.visits[plan.visits.size..]
    prove dated.visits == plan.visits + booked and redated.visits == plan.visits + rebooked
    plans_agree(day, start, plan, other, dated, redated)
    if track_after(start, dated, day) is some(dawn) {
      shifts_agree(day, dawn, plan, other, booked, rebooked)
      only_the_day_counts(dawn, dated.visits, day)
      only_the_day_counts(dawn, redated.visits, day)
      prove dated.visits.filter(visit => visit.day == day)
        == redated.visits.filter(visit => visit.day == day)
    }

    days_come_in_turn(booked, day)
    days_come_in_turn(rebooked, day)
  }
}

proof fn shifts_agree(
  day: Int,
  dawn: Track,
  plan: Plan,
  other: Plan,
  booked: [Visit],
  rebooked: [Visit],
) {
  require is_same_but_for_clearances(plan, other)
  require is_booked_on(day, dawn, plan, plan.visits + booked),
    is_booked_on(day, dawn, other, plan.visits + rebooked)
  require booked.filter(visit => visit.day < day) == rebooked.filter(visit => visit.day < day)
  claim booked.filter(visit => visit.day == day) == rebooked.filter(visit => visit.day == day)

  if plan.order is some(order)
      and day >= order.first_day
      and (day - order.first_day) % order.interval == 0
      and after_visits(dawn, plan.visits, day) is some(seen) {
    resting = resting_on(day, order.rest, seen.sleepers.size, plan.visits, plan.visits + booked)
    prove every visit in booked {
      if visit.day < day { rebooked.has(visit) }
    }

    prove every visit in rebooked {
      if visit.day < day { booked.has(visit) }
    }

    prove resting
      == resting_on(day, order.rest, seen.sleepers.size, plan.visits, plan.visits + rebooked)
    shifts_ignore_clearances(
      booked.filter(visit => visit.day == day).map(visit => visit.repair.stretch),
      rebooked.filter(visit => visit.day == day).map(visit => visit.repair.stretch),
      order,
      seen.sleepers,
      plan.limits,
      other.limits,
      resting,
    )
  }
}

proof fn only_the_day_counts(track: Track, visits: [Visit], day: Int) {
  claim identical(
    after_visits(track, visits, day),
    after_visits(track, visits.filter(visit => visit.day == day), day),
  )

  if not visits.is_empty() { only_the_day_counts(track, visits[..visits.size - 1], day) }
}

proof fn days_come_in_turn(booked: [Visit], day: Int) {
  require every j, later in booked {
    every i in 0..j { booked[i].day <= later.day }
  }

  claim booked.filter(visit => visit.day < day + 1)
    == booked.filter(visit => visit.day < day) + booked.filter(visit => visit.day == day)

  if not booked.is_empty() { days_come_in_turn(booked[..booked.size - 1], day) }
}
