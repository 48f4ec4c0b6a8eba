// Plans that a forecast's tests share, and the ways to run them and to read what comes back.

import random
import ./design { Design }
import ./forecast { Ending, Forecast, Plan, Service, Visit, forecast }
import ./limits { Limit }
import ./plain { PlainTrack, any_limit, any_order, any_repair, plain_shift }
import ./samples { dipped_track, express, freight, level_track, repair_of }
import ./shift { StandingOrder }
import ./survey { Depth, Sleeper }
import ./tamper { Repair }
import ./track { Track }

// The track of README.md's example: nine sleepers that are 8 mm low, on soft ground.
pub fn soft_spot() -> List<Sleeper> {
  var survey = level_track(100)
  for at in 46..55 { survey[at] = Sleeper { height: -8_000, stiffness: 25_000 } }
  survey
}

// A smooth dip of 12 mm, over ground that will bring it back.
pub fn smooth_dip() -> List<Sleeper> {
  var survey = dipped_track(61, 12_000)
  for at in 26..=34 { survey[at].stiffness = 25_000 }
  survey
}

pub fn visit(day: Size, start: Size, end: Size, lift_limit: Depth = 30_000) -> Visit {
  Visit { day, repair: repair_of(start, end, lift_limit) }
}

// A plan with no trains.
pub fn quiet_plan(
  days: Size,
  visits: [Visit] = [],
  limits: [Limit] = [],
  order: StandingOrder? = none,
) -> Plan {
  Plan { days, services: [], visits, limits, order }
}

// The days, the traffic and the table of README.md's example.
pub fn freight_plan(visits: [Visit] = []) -> Plan {
  Plan {
    days: 1_000,
    services: [Service { train: freight, per_week: 140 }],
    visits,
    limits: [Limit { defect: :dip(8), size: 7_000, speed: 60 }],
  }
}

// Forty expresses and twenty freight trains a day.
pub fn mixed_plan(days: Size, visits: [Visit] = []) -> Plan {
  Plan {
    days,
    services: [
      Service { train: express, per_week: 280 },
      Service { train: freight, per_week: 140 },
    ],
    visits,
    limits: [Limit { defect: :dip(8), size: 8_000, speed: 80 }],
  }
}

// Runs a plan on a new track of the ordinary design.
pub fn forecast_on(survey: [Sleeper], plan: Plan) -> Forecast {
  forecast(Track(Design {}, survey), plan)
}

pub fn dated_lives(found: Forecast) -> List<(Size, Ending)> {
  found.lives.map(life => (life.days, life.ending))
}

pub fn booked_lives(found: Forecast) -> List<(Size, Ending)> {
  found.booked.map(one => (one.life.days, one.life.ending))
}

pub fn booked_visits(found: Forecast) -> List<Visit> { found.booked.map(one => one.visit) }

// Few days and sleepers, so that visits often share them.
pub fn any_plan(edit rng: random.Rng, track_size: Size) -> Plan {
  var plan = Plan { days: rng.below(10), services: [], visits: [], limits: [], report_every: 1 }
  for _ in 0..rng.below(4) {
    train = if rng.chance(0.5) { express } else { freight }
    plan.services.push(Service { train, per_week: rng.below(16) })
  }

  for _ in 0..rng.below(8) {
    day = rng.below(plan.days + 1)
    plan.visits.push(Visit { day, repair: any_repair(edit rng, track_size) })
  }

  plan
}

pub fn any_ordered_plan(edit rng: random.Rng, track_size: Size) -> Plan {
  limits = List.filled_by(rng.below(4), _ => any_limit(edit rng))
  order = any_order(edit rng)
  Plan { ..any_plan(edit rng, track_size), limits, order }
}

// Returns the profile after each day, and the booked visits. A service gains its weekly trains in
// credit every day, and runs one for each seven.
pub fn follow_by_hand(take track: PlainTrack, plan: Plan) -> (List<List<Sleeper>>, List<Visit>) {
  var profiles: List<List<Sleeper>> = [track.sleepers]
  var credits = plan.services.map(_ => 0)
  var booked = List<Visit>(), next_shift = plan.order?.first_day
  for day in 0..plan.days {
    for one in plan.visits.filter(one => one.day == day) { track.repair(one.repair) }
    if plan.order is some(order) and next_shift == day {
      next_shift = day + order.interval
      made = (plan.visits + booked)
        .filter(one => one.day <= day)
        .map(one => (one.day, one.repair.stretch))
      for stretch in plain_shift(order, day, track.sleepers, plan.limits, made) {
        repair = Repair { stretch, lift_limit: order.lift_limit, chord: order.chord }
        track.repair(repair)
        booked.push(Visit { day, repair })
      }
    }

    for i, service in plan.services {
      credits[i] += service.per_week
      while credits[i] >= 7 {
        credits[i] -= 7
        track.run(service.train)
      }
    }

    profiles.push(track.sleepers)
  }

  (profiles, booked)
}
