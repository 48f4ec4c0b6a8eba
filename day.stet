// The steps of one day of a forecast, in the order that they're taken. Each requires what the one
// before it claims, and day_rules.stet says what's known at each of those stages.

part of forecast

const unmade = Life { days: 0, ending: :not_made }

// Stands for the last visit to a sleeper that has had none. It's earlier than any day.
const unvisited = -1

// A forecast that's under way.
type Progress {
  // The track before the first day, which only the claims need.
  start: ProofOnly<Track>,
  plan: Plan,
  track: Track,
  // Once a visit is booked it's like any other, so it's added to these after the plan's own.
  visits: List<Visit>,
  // There's one for each of `visits`.
  lives: List<Life>,
  // The last day when a machine came over each sleeper.
  last_visited: List<Int>,
  // The track as it was when it was last judged.
  inspection: Inspection,
  reports: List<Report> = [],
  counts: List<Size> = [],
}

fn Progress.new(start: Track, plan: Plan) -> Progress {
  claim identical(result.start, start) and result.plan == plan
  claim result.is_at_dawn(0)

  Progress {
    start: proof_only(start),
    plan,
    track: start,
    visits: plan.visits,
    lives: List.filled(plan.visits.size, unmade),
    last_visited: List.filled(start.sleepers.size, unvisited),
    inspection: Inspection([], plan.limits),
  }
}

fn Progress.make_dated_visits(edit self, day: Size) {
  proved require @is_at_dawn(day)
  claim @has_made_dated_visits(day) by {
    other_days_change_nothing(old @track, @plan.visits, @visits, 0, day, day)
    other_days_lift_nothing(@plan.visits, @visits, 0, day, day, day + 1)
  }

  make_visits(@plan.visits, day, edit @track)
  mark_visits(@plan.visits, day, edit @last_visited)
}

fn Progress.work_shift(edit self, day: Size) {
  proved require day < @plan.days, @has_made_dated_visits(day)
  claim @has_worked_shift(day)

  shift = @book_shift(day)
  if not shift.is_empty() {
    make_visits(shift, day, edit @track)
    mark_visits(shift, day, edit @last_visited)
    @visits.extend(shift)
    @lives.grow_to(@visits.size, unmade)
  }

  proof shift_is_worked(old self, self, shift, day)
}

// Returns the visits that a day's shift books, in the order that they're to be made. On a day with
// no shift there are none.
fn Progress.book_shift(self, day: Size) -> List<Visit> {
  claim @is_shift_for(day, result)

  order = @plan.order else return []
  if not order.has_shift_on(day) { return [] }

  resting = @last_visited.map(last => last != unvisited and day - last <= order.rest)
  order.book(@track.sleepers, @plan.limits, resting).map(stretch => Visit {
    day,
    repair: Repair { stretch, lift_limit: order.lift_limit, chord: order.chord },
  })
}

fn Progress.judge_morning(edit self, day: Size) {
  proved require @has_worked_shift(day)
  claim @has_judged_morning(day)

  proof morning_can_be_judged(self, day)
  if not @has_visits_on(day) { return }  // Nothing has changed since the last evening.
  @inspection.update(@track.sleepers)
  start_and_end_lives(@visits, day, @inspection, @last_visited, edit @lives)
  proof morning_is_judged(old self, self, day)
}

fn Progress.has_visits_on(self, day: Size) -> Bool {
  proved require adds_days(@plan.visits, @visits, 0, day + 1)
  claim result == any visit in @visits { visit.day == day }

  // Visits are booked in order of their days, so only the last need be looked at.
  @plan.visits.any(visit => visit.day == day) or @visits.last()?.day == day
}

fn Progress.run_traffic(edit self, day: Size) fails Problem {
  proved require day < @plan.days, @has_judged_morning(day)
  claim if succeeds { @has_run_traffic(day) }
  claim if fails problem {
    problem is :gave_way(collapse) and collapse.day == day and gives_way_on(day, @start, @dated())
  }

  run_trains(@plan.services, day, edit @track) catch e {
    fail :gave_way(Collapse { day, sleeper: e.sleeper })
  }
}

fn Progress.judge_evening(edit self, day: Size) {
  proved require day < @plan.days, @has_run_traffic(day)
  claim @has_judged_evening(day)

  @inspection.update(@track.sleepers)
  age_lives(@visits, @inspection, edit @lives)
}

// Adds the day's count, and its report if one is due.
fn Progress.record(edit self, day: Size) {
  proved require day < @plan.days, @has_judged_evening(day)
  claim @is_at_dawn(day + 1) by { lead_a_day_further(old self, day) }

  @counts.push(@inspection.count)
  if @plan.reports_after(day + 1) {
    @reports.push(report(day + 1, @track.sleepers, @plan.limits))
  }
}

// Parts the booked visits from the plan's own. Even a plan of no days ends with a report.
fn Progress.finish(take self) -> Forecast {
  proved require @is_at_dawn(@plan.days)
  claim @plan.with_booked(result.booked) returns _
  claim @plan.with_booked(result.booked) == @dated()
  claim result.lives.size == @plan.visits.size and result.all_lives() == @lives

  own = @plan.visits.size
  booked = List.filled_by(@visits.size - own, i => Booking {
    visit: @visits[own + i],
    life: @lives[own + i],
  })

  reports = if @plan.days == 0 { [report(0, @track.sleepers, @plan.limits)] } else { take @reports }
  Forecast { lives: @lives[..own], reports, counts: take @counts, booked }
}

fn make_visits(visits: [Visit], day: Size, edit track: Track) {
  claim could_follow(old track.sleepers, track.sleepers, visits, day, day + 1)
  claim if every visit in visits { visit.day != day } { identical(track, old track) }
  claim after_visits(old track, visits, day) is some(same) and identical(same, track)

  for i, visit in visits {
    invariant could_follow(old track.sleepers, track.sleepers, visits[..i], day, day + 1)
    invariant after_visits(old track, visits[..i], day) is some(now) and identical(now, track)

    if visit.day == day {
      track.repair(visit.repair) catch _ {
        panic("the plan was checked, and a shift keeps to the track")
      }
    }
  }
}

// Notes the day at each sleeper that one of its visits covers.
fn mark_visits(visits: [Visit], day: Size, edit last_visited: [Int]) {
  claim marks_day(old last_visited, last_visited, visits, day)

  for visit in visits {
    if visit.day == day {
      last_visited[visit.repair.stretch.start..visit.repair.stretch.end].fill(day)
    }
  }
}

// Starts the lives of the day's repairs, and ends those that they've redone or disturbed.
fn start_and_end_lives(
  visits: [Visit],
  day: Size,
  inspection: Inspection,
  last_visited: [Int],
  edit lives: [Life],
) {
  spec sleepers = inspection.sleepers

  require lives.size == visits.size
  proved require last_visited.size == sleepers.size, are_last_visits(last_visited, visits, day + 1)
  proved require none_is_reworked(lives, sleepers, visits, day - 1)
  claim every k, one in visits {
    is_judged((old lives)[k], lives[k], one, visits, inspection.limits, day, sleepers)
  }

  for i, visit in visits {
    stretch = visit.repair.stretch
    if visit.day == day {
      has_worked = inspection.is_clear(stretch)
      lives[i] = Life { days: 0, ending: if has_worked { :holding } else { :ineffective } }
    } else if lives[i].ending is :holding {
      // Counting is slow, and only a visit to the stretch can change the answer.
      is_visited = last_visited[stretch.start..stretch.end].has(day)
      proof marks_show_rework(sleepers, last_visited, visits, visit, day)
      proof rework_takes_work(sleepers, visits, visit, day)
      if is_visited and visit.is_half_redone(inspection.sleepers, last_visited) {
        lives[i].ending = :reworked
      } else if not inspection.is_clear(stretch) {
        lives[i].ending = :restricted
      }
    }
  }
}

// Whether later days' machines have repacked at least half of a visit's stone, if it has any.
fn Visit.is_half_redone(self, sleepers: [Sleeper], last_visited: [Int]) -> Bool {
  claim result == is_half_marked(sleepers, last_visited, self)

  var stone = 0, redone = 0
  for at in @repair.stretch.start..@repair.stretch.end {
    invariant redone == range_list(@repair.stretch.start, at)
      .count(k => is_marked(sleepers, last_visited, k, @day))

    if sleepers[at].is_on_bridge { continue }
    stone += 1
    if last_visited[at] > @day { redone += 1 }
  }

  stone > 0 and 2 * redone >= stone
}

// Adds a day to the life of each repair that's still good, and ends the others.
fn age_lives(visits: [Visit], inspection: Inspection, edit lives: [Life]) {
  require lives.size == visits.size
  claim every k, one in visits {
    is_aged(
      (old lives)[k],
      lives[k],
      is_unrestricted(inspection.sleepers, inspection.limits, one.repair.stretch),
    )
  }

  for i, visit in visits {
    if lives[i].ending is not :holding { continue }
    if inspection.is_clear(visit.repair.stretch) {
      lives[i].days += 1
    } else {
      lives[i].ending = :restricted
    }
  }
}
