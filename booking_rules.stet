// What a forecast's claims about its standing order mean. The library never runs any of this.

part of forecast

// Whether `longer` is `visits` and then some more, in order of their days, all from `from` up to,
// but not including, `to`.
spec fn adds_days(visits: [Visit], longer: [Visit], from: Int, to: Int) -> Bool {
  visits.is_prefix_of(longer) and every j in visits.size..longer.size {
    from <= longer[j].day < to and every i in visits.size..j { longer[i].day <= longer[j].day }
  }
}

// When a shift looks, a sleeper is resting if one of the plan's own visits has covered it that day,
// or any visit has in the rest's number of days before.
spec fn resting_on(day: Int, rest: Int, track_size: Int, own: [Visit], all: [Visit]) -> [Bool] {
  range_list(0, track_size).map(at => {
    (any visit in own { visit.works_on(at, day, day + 1) })
      or any visit in all { visit.works_on(at, day - rest, day) }
  })
}

spec fn is_shift(
  shift: [Visit],
  order: StandingOrder,
  sleepers: [Sleeper],
  limits: [Limit],
  resting: [Bool],
) -> Bool {
  due = due_sleepers(order, sleepers, limits, resting)
  is_right_shift(shift.map(visit => visit.repair.stretch), order, sleepers, limits, due)
    and every visit in shift {
      visit.repair.lift_limit == order.lift_limit and visit.repair.chord == order.chord
    }
}

// Whether a day's visits, after the plan's own, are what its shift books once the plan's own have
// been made. On a day with no shift there are none.
spec fn is_booked_on(day: Int, dawn: Track, plan: Plan, visits: [Visit]) -> Bool {
  if visits.size < plan.visits.size { return false }

  shift = visits[plan.visits.size..].filter(visit => visit.day == day)
  order = plan.order else return shift.is_empty()
  if day < order.first_day or (day - order.first_day) % order.interval != 0 {
    return shift.is_empty()
  }

  seen = after_visits(dawn, plan.visits, day) else return false
  resting = resting_on(day, order.rest, seen.sleepers.size, plan.visits, visits)
  is_shift(shift, order, seen.sleepers, plan.limits, resting)
}

// Whether `dated` is the plan with its order taken away, and with what that books in the first
// `days` days added after its own visits. With no order, it's the plan itself.
spec fn is_booked_up(dated: Plan, start: Track, plan: Plan, days: Size) -> Bool {
  dated.order is none
    and is_alike(plan, dated)
    and adds_days(plan.visits, dated.visits, 0, days)
    and every day in 0..days {
      track_after(start, dated, day) is some(dawn) and is_booked_on(day, dawn, plan, dated.visits)
    }
}

// Whether two plans differ only in their visits and orders.
spec fn is_alike(plan: Plan, other: Plan) -> Bool {
  other.days == plan.days
    and other.services == plan.services
    and other.limits == plan.limits
    and other.report_every == plan.report_every
}
