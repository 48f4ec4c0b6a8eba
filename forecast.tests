import random
import ./design { Design }
import ./limits { Trigger }
import ./plain {
  PlainTrack, any_design, any_limit, any_order, any_repair, any_survey, plain_shift, plain_speeds,
  unrestricted, without_clearances,
}
import ./samples {
  dipped_track, express, freight, level_track, nightly, pit_limit, pit_limits, pitted_track,
  repair_of, sleepers_at,
}

// A dip of 12 mm, over soft ground that will bring it back.
fn wet_spot() -> Track {
  var survey = dipped_track(61, 12_000)
  for at in 26..=34 { survey[at].stiffness = 25_000 }
  Track(Design {}, survey)
}

fn plan_of(days: Size, visits: [Visit]) -> Plan {
  Plan {
    days,
    services: [
      Service { train: express, per_week: 280 },
      Service { train: freight, per_week: 140 },
    ],
    visits,
    limits: [Limit { defect: :dip(8), size: 8_000, speed: 80 }],
  }
}

fn visit(day: Size, repair: Repair = repair_of(10, 50)) -> Visit { Visit { day, repair } }

fn lives_of(days: Size, visits: [Visit]) -> List<(Size, Ending)> {
  forecast(wet_spot(), plan_of(days, visits)).lives.map(life => (life.days, life.ending))
}

test "a repair lasts until the day when running the trains by hand finds a restriction" {
  plan = plan_of(1_500, [visit(0)])
  var track = wet_spot(), days = 0
  track.repair(repair_of(10, 50))
  loop {
    track.run(express, 40)
    track.run(freight, 20)
    if not find_restrictions(track.sleepers, plan.limits).is_empty() { break }
    days += 1
  }

  expect days > 30
  expect lives_of(days + 50, plan.visits) == [(days, :restricted)]
  expect lives_of(days + 1, plan.visits) == [(days, :restricted)]
  expect lives_of(days, plan.visits) == [(days, :holding)]
  expect forecast(wet_spot(), Plan { ..plan, days: days + 1 }).reports
    == [report(days + 1, track.sleepers, plan.limits)]
}

test "a lift that's too small to clear the restriction has no life" {
  expect lives_of(5, [visit(2, repair_of(10, 50, 1_000))]) == [(0, :ineffective)]
}

test "visits may be in any order, or after the plan's end" {
  expect lives_of(20, [visit(15), visit(20), visit(3), visit(1 << 56)])
    == [(5, :holding), (0, :not_made), (12, :reworked), (0, :not_made)]
}

test "a visit next door isn't rework, and two passes on one day are one job" {
  expect lives_of(9, [visit(0), visit(4, repair_of(50, 61))]) == [(9, :holding), (5, :holding)]

  pass = visit(0, repair_of(10, 50, 4_000))
  expect lives_of(1, [pass]) == [(0, :ineffective)]
  expect lives_of(1, [pass, pass]) == [(1, :holding), (1, :holding)]
}

test "a day's visits are made in the order given" {
  // Each sleeper is lifted to halfway between its neighbors, so the second one lifted gains more.
  track = Track(Design {}, sleepers_at([0, -8_000, -8_000, 0]))
  (first, second, at_1, at_2) = each((1, 2, -4_000, -2_000), (2, 1, -2_000, -4_000))
  visits = [first, second].map(at => visit(0, repair_of(at, at + 1)))
  found = forecast(track, Plan { days: 1, services: [], visits, limits: [] })
  expect found.reports[0].profile.map(sleeper => sleeper.height) == [0, at_1, at_2, 0]
}

test "a lift next door that leaves a repair in a dip ends its life" {
  track = Track(Design {}, sleepers_at([0, 0, 0, 0, 30_000]))
  plan = Plan {
    days: 5,
    services: [],
    visits: [visit(0, repair_of(2, 3)), visit(2, repair_of(3, 4))],
    limits: [Limit { defect: :dip(1), size: 7_000, speed: 50 }],
  }

  expect forecast(track, plan).lives[0] == Life { days: 2, ending: :restricted }
}

test "a repair that stops partway through a dip holds, with a restriction just outside it" {
  // The dip is smooth until the machine leaves a kink at its bottom.
  survey = sleepers_at(List.filled_by(61, at => 50 * (at - 30).pow(2)))
  limits = [Limit { defect: :dip(1), size: 500, speed: 50 }]
  expect find_restrictions(survey, limits).is_empty()

  plan = Plan { days: 5, services: [], visits: [visit(0, repair_of(0, 30))], limits }
  found = forecast(Track(Design {}, survey), plan)
  expect found.lives == [Life { days: 5, ending: :holding }]
  expect found.reports[0].restrictions.map(one => one.stretch) == [Stretch { start: 30, end: 31 }]
}

test "reports come as often as asked, and once at the end" {
  (days, report_every, expected) = each((7, 3, "[3, 6, 7]"), (6, 3, "[3, 6]"), (0, 1, "[0]"))
  found = forecast(wet_spot(), Plan { ..plan_of(days, []), report_every })
  expect "{found.reports.map(one => one.days)}" == expected
  expect found.reports.all(one => one.restrictions.size == 1)
}

test "a report gives each sleeper the lowest speed of the whole table" {
  var survey = sleepers_at([0, -6_000, 0, 0, -12_000, 0, 0, 0])
  survey[7].gap = 2_000
  limits: List<Limit> = [
    Limit { defect: :dip(1), size: 5_000, speed: 80 },
    Limit { defect: :dip(1), size: 10_000, speed: 30 },
    Limit { defect: :gap, size: 2_000, speed: 60 },
  ]

  plan = Plan { days: each(0, 1), services: [], visits: [], limits }
  found = forecast(Track(Design {}, survey), plan).reports[0].restrictions
  expect found.map(one => (one.stretch.start, one.stretch.end, one.speed))
    == [(1, 2, 80), (4, 5, 30), (7, 8, 60)]
}

test "any seven days have a week's trains, evenly spread" (per_week: Size, first: u32) {
  service = Service { train: express, per_week }
  counts = List.filled_by(7, i => service.trains_on(Int(first) + i))
  expect counts.sum() == per_week and counts.all(count => 0 <= count - per_week / 7 <= 1)
}

test "three trains a week run on days 2, 4 and 6" {
  services: List<Service> = [Service { train: Train { ..freight, axles: 12_000 }, per_week: 3 }]
  plan = Plan { days: 7, services, visits: [], limits: [], report_every: 1 }
  found = forecast(Track(Design { step: 0 }, level_track(20)), plan)
  expect found.reports.map(one => one.profile[10].height) == [0, 0, -23, -23, -46, -46, -69]
}

// Few days and sleepers, so that visits often share them.
fn any_plan(edit rng: random.Rng, track_size: Size) -> Plan {
  var plan = Plan { days: rng.below(10), services: [], visits: [], limits: [], report_every: 1 }
  for _ in 0..rng.below(4) {
    train = if rng.chance(0.5) { express } else { freight }
    plan.services.push(Service { train, per_week: rng.below(16) })
  }

  for _ in 0..rng.below(8) {
    day = rng.below(plan.days + 1)
    plan.visits.push(Visit { day, repair: any_repair(edit rng, track_size) })
  }

  plan
}

// Returns the profile after each day, and the booked visits. A service gains its weekly trains in
// credit every day, and runs one for each seven.
fn follow_by_hand(take track: PlainTrack, plan: Plan) -> (List<List<Sleeper>>, List<Visit>) {
  var profiles: List<List<Sleeper>> = [track.sleepers]
  var credits = plan.services.map(_ => 0)
  var booked = List<Visit>(), next_shift = plan.order?.first_day
  for day in 0..plan.days {
    for one in plan.visits.filter(one => one.day == day) { track.repair(one.repair) }
    if plan.order is some(order) and next_shift == day {
      next_shift = day + order.interval
      made = (plan.visits + booked)
        .filter(one => one.day <= day)
        .map(one => (one.day, one.repair.stretch))
      for stretch in plain_shift(order, day, track.sleepers, plan.limits, made) {
        repair = Repair { stretch, lift_limit: order.lift_limit, chord: order.chord }
        track.repair(repair)
        booked.push(Visit { day, repair })
      }
    }

    for i, service in plan.services {
      credits[i] += service.per_week
      while credits[i] >= 7 {
        credits[i] -= 7
        track.run(service.train)
      }
    }

    profiles.push(track.sleepers)
  }

  (profiles, booked)
}

test "a forecast's profiles are those of following the plan by hand" (seed: u64) {
  var rng = random.new(seed)
  design = any_design(edit rng)
  survey = any_survey(edit rng, 12)
  plan = any_plan(edit rng, survey.size)
  (profiles, _) = follow_by_hand(PlainTrack(design, survey), plan)
  reports = forecast(Track(design, survey), plan).reports
  expect reports.size == max(plan.days, 1)
  for one in reports { expect one.profile == profiles[one.days] }
}

test "a visit that's off the track is refused, even if it would never be made" {
  expect lives_of(1, [visit(0), visit(9, repair_of(3, 62))]) fails :off_track(OffTrack {
    stretch: Stretch { start: 3, end: 62 },
  })
}

test "track that gives way says when, and a plan that ends before then succeeds" {
  var survey = level_track(9)
  for edit sleeper in survey { sleeper.height = -9_999_999_900 }
  track = Track(Design {}, survey)

  // It has room for two steps of 50 micrometers. At 6.2 a day, the third comes on day 24.
  expect forecast(track, plan_of(30, [])) fails :gave_way(Collapse { day: 24, sleeper: 0 })
  expect forecast(track, plan_of(24, [])) succeeds
}

test "track that gives way says where" {
  cliff = Track(Design {}, sleepers_at([0, 0, 0, 5_000_000, 5_000_000]))
  expect forecast(cliff, plan_of(3, [])) fails :gave_way(Collapse { day: 0, sleeper: 2 })
}

test "a forecast carries on from a used track, with its kinks and what it's owed" {
  var track = wet_spot()
  track.repair(repair_of(10, 50))
  track.run(express, 1_003)
  found = forecast(track, plan_of(40, []))
  for _ in 0..40 {
    track.run(express, 40)
    track.run(freight, 20)
  }

  expect found.reports[0].profile == track.sleepers
}

test "two repairs that meet on a bridge don't rework each other" {
  var survey = level_track(30)
  for at in 12..18 { survey[at].is_on_bridge = true }
  plan = plan_of(9, [visit(0, repair_of(0, 18)), visit(1, repair_of(12, 30))])
  expect forecast(Track(Design {}, survey), plan).lives[0] == Life { days: 9, ending: :holding }
}

fn tamping(day: Size, start: Size, end: Size) -> Visit { visit(day, repair_of(start, end, 30_000)) }

// The lives in ten days with no trains.
fn quiet_lives(survey: [Sleeper], visits: [Visit], limits: [Limit] = []) -> List<(Size, Ending)> {
  plan = Plan { days: 10, services: [], visits, limits }
  forecast(Track(Design {}, survey), plan).lives.map(life => (life.days, life.ending))
}

// The track and the traffic of README.md's example.
fn soft_spot() -> Track {
  var survey = level_track(100)
  for at in 46..55 { survey[at] = Sleeper { height: -8_000, stiffness: 25_000 } }
  Track(Design {}, survey)
}

fn freight_plan(visits: [Visit] = []) -> Plan {
  Plan {
    days: 1_000,
    services: [Service { train: freight, per_week: 140 }],
    visits,
    limits: [Limit { defect: :dip(8), size: 7_000, speed: 60 }],
  }
}

test "a repair outlives the next night's overlap" {
  plan = freight_plan([tamping(0, 30, 70), tamping(1, each(69, 70), 100)])
  expect forecast(soft_spot(), plan).lives
    == [Life { days: 203, ending: :restricted }, Life { days: 999, ending: :holding }]
}

test "half of a stretch is rework, and a sleeper less isn't" {
  expect quiet_lives(level_track(100), [tamping(0, 10, 50), tamping(3, 31, 60)])
    == [(10, :holding), (7, :holding)]
  expect quiet_lives(level_track(100), [tamping(0, 10, 50), tamping(3, 30, 60)])
    == [(3, :reworked), (7, :holding)]
}

test "later visits add up, and a sleeper counts once" {
  visits = [tamping(0, 10, 50), tamping(2, 0, 20), tamping(4, 0, 20), tamping(6, 40, 60)]
  expect quiet_lives(level_track(100), visits)
    == [(6, :reworked), (2, :reworked), (6, :holding), (4, :holding)]
}

test "a visit on a repair's own day doesn't count toward rework" {
  expect quiet_lives(level_track(100), [tamping(0, 10, 50), tamping(0, 0, 29), tamping(3, 40, 60)])
    == [(10, :holding), (10, :holding), (7, :holding)]
}

test "only the sleepers off a bridge count, and a stretch with none is never reworked" {
  var survey = level_track(100)
  for at in 20..40 { survey[at].is_on_bridge = true }
  visits = [tamping(0, 10, 50), tamping(0, 22, 38), tamping(2, 11, 40), tamping(5, 49, 60)]
  expect quiet_lives(survey, visits)
    == [(5, :reworked), (10, :holding), (8, :holding), (5, :holding)]
}

test "a restriction on a shared sleeper ends a life, unless it's reworked that morning" {
  // The last machine lifts sleeper 4 toward the high one, which leaves only the shared 3 in a dip.
  survey = sleepers_at([0, 0, 0, 0, 0, 30_000])
  limits = [Limit { defect: :dip(1), size: 7_000, speed: 50 }]
  (start, ending) = each((0, Ending.restricted), (2, Ending.reworked))
  visits = [tamping(0, start, 4), tamping(2, 3, 4), tamping(2, 4, 5)]
  expect quiet_lives(survey, visits, limits)[0] == (2, ending)
}

test "a repair is reworked just when later machines have repacked half of its stone" (seed: u64) {
  var rng = random.new(seed)
  survey = level_track(12).map(sleeper => Sleeper { ..sleeper, is_on_bridge: rng.chance(0.5) })
  track = Track(Design {}, survey)
  plan = any_plan(edit rng, survey.size)
  for i, life in forecast(track, plan).lives {
    made = plan.visits[i].day
    own = repacked_by(track, [plan.visits[i]])
    var end = plan.days
    for day in reverse made + 1..plan.days {
      later = repacked_by(track, plan.visits.filter(one => made < one.day <= day))
      redone = own.count(at => later.has(at))
      if not own.is_empty() and redone >= own.size - redone { end = day }
    }

    expect (life.ending is :reworked) == (end < plan.days)
    expect life.days == max(end - made, 0)
  }
}

// What some machines work on is found by letting them loose on firm track.
fn repacked_by(firm: Track, visits: [Visit]) -> List<Int> {
  var tried = copy firm
  for one in visits { tried.repair(one.repair) }
  List.filled_by(firm.sleepers.size, at => at).filter(at => tried.sleepers[at] != firm.sleepers[at])
}

test "each day's count is of the sleepers that are restricted after its trains" (seed: u64) {
  var rng = random.new(seed)
  track = Track(any_design(edit rng), any_survey(edit rng, 12))
  limits = List.filled_by(rng.below(4), _ => any_limit(edit rng))
  plan = Plan { ..any_plan(edit rng, 12), limits }
  found = forecast(track, plan)
  expect found.counts.size == plan.days
  for day, count in found.counts {
    expect count == found.reports[day].restrictions.sum(one => one.stretch.end - one.stretch.start)
  }
}

test "a wet spot that's never repaired has the same count every day" {
  expect forecast(soft_spot(), freight_plan()).counts == List.filled(1_000, 7)
}

// Follows an order with no trains.
fn with_order(
  survey: [Sleeper],
  days: Size,
  order: StandingOrder,
  visits: [Visit] = [],
) -> Forecast {
  forecast(Track(Design {}, survey), Plan { days, services: [], visits, limits: pit_limits, order })
}

fn Forecast.booked_visits(self) -> List<Visit> { @booked.map(one => one.visit) }

fn Forecast.booked_lives(self) -> List<(Size, Ending)> {
  @booked.map(one => (one.life.days, one.life.ending))
}

fn monthly(triggers: [Trigger]) -> Forecast {
  order = StandingOrder { ..nightly, triggers, interval: 30, margin: 16 }
  forecast(soft_spot(), Plan { ..freight_plan(), order })
}

test "a monthly machine with a trigger keeps a wet spot at full speed" {
  found = monthly([Trigger { defect: :dip(8), size: 6_000 }])
  expect found.booked_visits() == [0, 150, 330, 510, 690, 870].map(day => tamping(day, 31, 70))
  expect found.counts == List.filled(1_000, 0)
}

test "with no trigger, it only comes once the wet spot is restricted" {
  found = monthly([])
  expect found.booked_visits() == [0, 210, 450, 690, 930].map(day => tamping(day, 31, 70))
  expect found.booked_lives() == [
    (203, :restricted),
    (227, :restricted),
    (224, :restricted),
    (224, :restricted),
    (70, :holding),
  ]
  expect found.counts.count(count => count > 0) == 52
  expect found.counts.find_where(count => count > 0) == 203
}

fn five_pits() -> List<Sleeper> { pitted_track([(2, 5), (30, 5), (41, 5), (53, 5), (97, 5)]) }

test "the first shift books every job that fits, and later ones find nothing" {
  found = with_order(five_pits(), 6, StandingOrder { ..nightly, first_day: 2 })
  expect found.booked_visits()
    == [tamping(2, 0, 8), tamping(2, 25, 47), tamping(2, 48, 59), tamping(2, 92, 100)]
  expect found.booked_lives() == List.filled(4, (4, Ending.holding))
  expect found.lives.is_empty()
}

test "short shifts take the slowest job first, and then the nearest" {
  survey = pitted_track([(10, 5), (30, 9), (50, 13), (70, 9)])
  found = with_order(survey, 8, StandingOrder { ..nightly, first_day: 1, interval: 2, length: 11 })
  expect found.booked_visits()
    == [tamping(1, 45, 56), tamping(3, 25, 36), tamping(5, 65, 76), tamping(7, 5, 16)]
  expect found.counts == [3, 2, 2, 1, 1, 0, 0, 0]
}

test "a job that's passed over is found again by the next shift" {
  survey = pitted_track([(10, 13), (40, 9), (48, 9), (80, 5)])
  found = with_order(survey, 3, StandingOrder { ..nightly, length: 25 })
  expect found.booked_visits() == [tamping(0, 5, 16), tamping(0, 75, 86), tamping(1, 35, 54)]
  expect found.counts == [2, 0, 0]
}

test "the pieces of a long job are ranked apart" {
  survey = pitted_track([(10, 5), (20, 5), (30, 5), (40, 13)])
  expect with_order(survey, 4, StandingOrder { ..nightly, length: 20 }).booked_visits()
    == [tamping(0, 25, 45), tamping(1, 5, 25)]
}

test "a sleeper rests after a dated visit, and after a booked one" {
  survey = pitted_track([(50, 20)])
  visits = [visit(0, repair_of(40, 60, 5_000))]
  order = StandingOrder { ..nightly, lift_limit: 5_000, rest: 2 }
  found = with_order(survey, 10, order, visits)
  expect found.booked_visits() == [3, 6, 9].map(day => visit(day, repair_of(45, 56, 5_000)))
  expect found.lives == [Life { days: 0, ending: :ineffective }]
  expect found.booked_lives() == [(0, :ineffective), (3, :reworked), (1, :holding)]
  expect found.counts == [1, 1, 1, 1, 1, 1, 0, 0, 0, 0]
  expect with_order(survey, 10, StandingOrder { ..order, rest: 0 }, visits).booked_visits()
    == [1, 2, 3].map(day => visit(day, repair_of(45, 56, 5_000)))
}

test "a sleeper that has had no visit isn't resting, however long the rest" {
  order = StandingOrder { ..nightly, lift_limit: 0, rest: 1 << 56 }
  later = [tamping(2, 40, 60)]
  expect with_order(pitted_track([(50, 20)]), 5, order, later).booked_visits()
    == [visit(0, repair_of(45, 56, 0))]
}

test "a repair that was made before the forecast gives no rest" {
  var track = Track(Design {}, pitted_track([(50, 20)]))
  track.repair(repair_of(40, 60, 5_000))
  order = StandingOrder { ..nightly, triggers: [], rest: 100 }
  plan = Plan { days: 1, services: [], visits: [], limits: [pit_limit(0)], order }
  found = forecast(track, plan)
  expect found.booked_visits() == [tamping(0, 45, 56)]
  expect found.counts == [0] and found.reports[0].profile[50].height == 0
}

test "sleepers on a bridge count toward a shift's length" {
  var survey = pitted_track([(30, 13), (80, 9)])
  for at in 32..60 { survey[at].is_on_bridge = true }
  (length, second_day) = each((21, 1), (22, 0))
  expect with_order(survey, 2, StandingOrder { ..nightly, triggers: [], length }).booked_visits()
    == [tamping(0, 25, 36), tamping(second_day, 75, 86)]
}

test "a dip on a bridge is booked after every rest, if its margin reaches the stone" {
  var survey = pitted_track([(46, 9), (57, 9)])
  for at in 40..60 { survey[at].is_on_bridge = true }
  found = with_order(survey, 4, StandingOrder { ..nightly, margin: 4, rest: 2 })
  expect found.booked_visits() == [tamping(0, 53, 62), tamping(3, 53, 62)]
  expect found.booked_lives() == [(0, :ineffective), (0, :ineffective)]
  expect found.reports[0].profile.map(one => one.height) == survey.map(one => one.height)
  expect found.counts == [2, 2, 2, 2]
}

test "nothing is booked if the plan ends before the first shift" {
  (days, first_day) = each((6, 6), (0, 2), (0, 0))
  found = with_order(five_pits(), days, StandingOrder { ..nightly, first_day })
  expect found.booked.is_empty() and found.counts == List.filled(days, 0)
}

test "a life is judged after the shift, and a dated visit uses none of its length" {
  // The dated visit only repacks. Sleeper 60 is left due, and its margin takes in 59.
  survey = pitted_track([(59, 20), (60, 20)])
  visits = [visit(0, repair_of(0, 60, 0))]
  expect with_order(survey, 1, StandingOrder { ..nightly, first_day: 1 }, visits).lives
    == [Life { days: 0, ending: :ineffective }]
  found = with_order(survey, 1, StandingOrder { ..nightly, length: 11 }, visits)
  expect found.booked_visits() == [tamping(0, 55, 66)]
  expect found.lives == [Life { days: 1, ending: :holding }]
}

test "booked and dated visits rework each other" {
  visits = [tamping(5, 45, 51), tamping(0, 52, 58)]
  found = with_order(pitted_track([(50, 5)]), 8, StandingOrder { ..nightly, first_day: 2 }, visits)
  expect found.lives == [Life { days: 3, ending: :holding }, Life { days: 2, ending: :reworked }]
  expect found.booked
    == [Booking { visit: tamping(2, 45, 56), life: Life { days: 3, ending: :reworked } }]
}

fn any_ordered_plan(edit rng: random.Rng, track_size: Size) -> Plan {
  limits = List.filled_by(rng.below(4), _ => any_limit(edit rng))
  order = any_order(edit rng)
  Plan { ..any_plan(edit rng, track_size), limits, order }
}

test "an order books just what following it by hand does" (seed: u64) {
  var rng = random.new(seed)
  design = any_design(edit rng)
  survey = any_survey(edit rng, rng.below(30))
  plan = any_ordered_plan(edit rng, survey.size)
  (profiles, booked) = follow_by_hand(PlainTrack(design, survey), plan)
  found = forecast(Track(design, survey), plan)
  expect found.booked_visits() == booked
  for one in found.reports { expect one.profile == profiles[one.days] }
}

test "the booked visits, dated by hand, give the same reports, lives and counts" (seed: u64) {
  var rng = random.new(seed)
  design = Design { ..any_design(edit rng), step: each(0, 200) }
  track = Track(design, any_survey(edit rng, 24))
  plan = any_ordered_plan(edit rng, 24)
  found = forecast(track, plan)
  lives = found.lives + found.booked.map(one => one.life)
  expect forecast(track, Plan { ..plan, visits: plan.visits + found.booked_visits(), order: none })
    == Forecast { ..found, lives, booked: [] }
}

test "with no rest, a place that can't be cured keeps the machine from one that can" {
  var survey = pitted_track([(57, 13), (80, 9)])
  for at in 40..60 { survey[at].is_on_bridge = true }
  order = StandingOrder { ..nightly, length: 11 }
  expect with_order(survey, 3, order).booked_visits() == [0, 1, 2].map(day => tamping(day, 52, 63))
  expect with_order(survey, 3, StandingOrder { ..order, rest: 1 }).booked_visits()
    == [tamping(0, 52, 63), tamping(1, 75, 86), tamping(2, 52, 63)]
}

test "the rest of a job that was cut isn't carried forward" {
  // The first shift leaves 50..56. The next finds only sleeper 50 due, and cuts its margin afresh.
  order = StandingOrder { ..nightly, length: 6, rest: 9 }
  expect with_order(pitted_track([(49, 20), (50, 20)]), 2, order).booked_visits()
    == [tamping(0, 44, 50), tamping(1, 45, 51)]
}

test "track that gives way under an order says when" {
  var survey = level_track(9)
  for edit sleeper in survey { sleeper.height = -9_999_999_900 }
  track = Track(Design {}, survey)

  // Repacking loosens the stone, so it gives way well before the day 24 of a plan with no order.
  order = StandingOrder { ..nightly, triggers: [Trigger { defect: :gap, size: 0 }], first_day: 5 }
  expect forecast(track, Plan { ..plan_of(30, []), order }) fails :gave_way(Collapse {
    day: 5,
    sleeper: 0,
  })

  expect forecast(track, Plan { ..plan_of(5, []), order }) succeeds
}

// Three days with no trains, and a pit at sleeper 50 whose clearance is 40..61.
fn around_pit(visits: [Visit] = [], order: StandingOrder? = none) -> Forecast {
  plan = Plan { days: 3, services: [], visits, limits: [pit_limit(10)], order }
  forecast(Track(Design {}, pitted_track([(50, 9)])), plan)
}

test "a clearance shows in the counts and the reports" {
  found = around_pit()
  expect found.counts == [21, 21, 21]
  expect found.reports[0].restrictions
    == [Restriction { stretch: Stretch { start: 40, end: 61 }, speed: 80 }]
}

test "an order books the defect with its own margin, and the clearance goes with the defect" {
  found = around_pit(order: StandingOrder { ..nightly, triggers: [], first_day: 1, margin: 2 })
  expect found.booked
    == [Booking { visit: tamping(1, 48, 53), life: Life { days: 2, ending: :holding } }]
  expect found.counts == [21, 0, 0]
  expect found.reports[0].restrictions.is_empty()
}

test "a repair in the clearance of a defect outside it is ineffective, and one beyond it holds" {
  visits = [tamping(0, 30, 40), tamping(0, 30, 41), tamping(0, 60, 70), tamping(0, 61, 70)]
  expect around_pit(visits).lives.map(life => (life.days, life.ending))
    == [(3, :holding), (0, :ineffective), (0, :ineffective), (3, :holding)]
}

test "a life ends on the day when a clearance reaches its stretch" {
  // The wet spot comes back on day 203, far from the second repair.
  visits = [tamping(0, 30, 70), tamping(0, 80, 100)]
  (clearance, days, ending) = each((10, 1_000, Ending.holding), (40, 203, Ending.restricted))
  limits = [Limit { defect: :dip(8), size: 7_000, speed: 60, clearance }]
  expect forecast(soft_spot(), Plan { ..freight_plan(visits), limits }).lives
    == [Life { days: 203, ending: :restricted }, Life { days, ending }]
}

test "each report gives each sleeper the speed that the plain version does" (seed: u64) {
  var rng = random.new(seed)
  track = Track(any_design(edit rng), any_survey(edit rng, rng.below(30)))
  plan = any_ordered_plan(edit rng, track.sleepers.size)
  for one in forecast(track, plan).reports {
    var speeds = List.filled(one.profile.size, unrestricted)
    for restriction in one.restrictions {
      speeds[restriction.stretch.start..restriction.stretch.end].fill(restriction.speed)
    }

    expect speeds == plain_speeds(one.profile, plan.limits)
  }
}

test "a clearance never changes a height, or which visits an order books" (seed: u64) {
  var rng = random.new(seed)
  track = Track(any_design(edit rng), any_survey(edit rng, 24))
  plan = any_ordered_plan(edit rng, 24)
  found = forecast(track, plan)
  bare = forecast(track, Plan { ..plan, limits: without_clearances(plan.limits) })
  expect found.booked_visits() == bare.booked_visits()
  expect found.reports.map(one => one.profile) == bare.reports.map(one => one.profile)
}

// Five hundred sleepers, which hang by 5 mm from number 100 up to `end`.
fn long_void(end: Size = 300) -> List<Sleeper> {
  var survey = level_track(500)
  for at in 100..end { survey[at].gap = 5_000 }
  survey
}

fn beside_soft_ground(take survey: List<Sleeper>) -> List<Sleeper> {
  for at in 90..100 { survey[at].stiffness = 25_000 }
  survey
}

fn year_on_void(survey: [Sleeper], order: StandingOrder? = none) -> Forecast {
  limits: List<Limit> = [Limit { defect: :gap, size: 4_000, speed: 40 }]
  forecast(Track(Design {}, survey), Plan { ..freight_plan(), days: 365, limits, order })
}

fn Stretch.covers(self, start: Size, end: Size) -> Bool { @start <= start and end <= @end }

// Whether every day has a restriction, and the last report has one over all of these sleepers.
fn Forecast.stays_restricted(self, start: Size, end: Size) -> Bool {
  not @counts.has(0) and @reports[0].restrictions.any(one => one.stretch.covers(start, end))
}

test "soft ground doesn't close the far end of a surveyed void" {
  found = year_on_void(beside_soft_ground(long_void()))
  expect found.stays_restricted(130, 290)
  expect found.reports[0].profile[290].gap >= 4_500
}

test "an order that starts half a year later still finds that void" {
  order = StandingOrder { ..nightly, triggers: [], first_day: 180, interval: 30, length: 500 }
  visits = year_on_void(beside_soft_ground(long_void()), order).booked_visits()
  expect visits.any(one => one.day == 180 and one.repair.stretch.covers(130, 290))
}

test "one sleeper on the stone doesn't close the void around it" {
  var survey = long_void()
  survey[110].gap = 0
  expect year_on_void(survey).stays_restricted(140, 290)
}

test "soft ground doesn't close a void of fifty sleepers" {
  expect year_on_void(beside_soft_ground(long_void(150))).stays_restricted(130, 145)
}

test "packing half of a void leaves the rest restricted" {
  limits: List<Limit> = [Limit { defect: :gap, size: 4_000, speed: 40 }]
  plan = Plan { ..freight_plan([tamping(0, 100, 200)]), days: 365, limits }
  found = forecast(Track(Design {}, long_void()), plan)
  expect found.lives == [Life { days: 365, ending: :holding }] and not found.counts.has(0)
  expect found.reports[0].restrictions
    == [Restriction { stretch: Stretch { start: 207, end: 299 }, speed: 40 }]
  expect found.reports[0].profile[150].gap == 0
}

test "a track that's made from a profile forgets that its dip was settled stone" {
  var survey = level_track(100)
  for at in 46..55 { survey[at].stiffness = 25_000 }
  var track = Track(Design {}, survey)
  expect forecast(track, freight_plan()).counts.count(count => count == 0) == 568

  // A longer plan from the first survey keeps the history, and so does running the trains.
  expect forecast(track, freight_plan([tamping(569, 30, 70)])).lives[0].days == 390
  track.run(freight, 569 * 20)
  plan = freight_plan([tamping(0, 30, 70)])
  expect forecast(track, plan).lives[0].days == 390
  expect forecast(Track(Design {}, track.profile()), plan).lives[0].days == 153
}

test "a designed vertical curve is a dip, until its levels are subtracted" {
  // A radius of 5,000 m reaches a gradient of 1% in 50 m.
  designed = List.filled_by(1_000, at => {
    millimeters = 600 * (at - 500).abs()
    if millimeters <= 50_000 { millimeters.pow(2) / 10_000 } else { 10 * millimeters - 250_000 }
  })

  survey = designed.map(height => Sleeper { height, stiffness: 60_000 })
  limits: List<Limit> = [Limit { defect: :dip(16), size: 7_000, speed: 60 }]
  expect find_restrictions(survey, limits).map(one => one.stretch)
    == [Stretch { start: 422, end: 579 }]

  triggers: List<Trigger> = [Trigger { defect: :dip(8), size: 2_000 }]
  order = StandingOrder { ..nightly, triggers, interval: 7, length: 500, margin: 16 }
  plan = Plan { days: 365, services: [], visits: [], limits: [], order }
  expect forecast(Track(Design {}, survey), plan).reports[0].profile[500].height == 467_800

  errors =
    List.filled_by(1_000, at => Sleeper { ..survey[at], height: survey[at].height - designed[at] })
  found = forecast(Track(Design {}, errors), Plan { ..plan, limits })
  expect found.booked.is_empty() and found.reports[0].restrictions.is_empty()
}

test "trains keep their own speeds through a restriction" {
  (speed, gap) = each((200, 7_311), (60, 175))
  services: List<Service> = [Service { train: Train { ..express, speed }, per_week: 700 }]
  plan = Plan { ..freight_plan(), days: 1_095, services }
  found = forecast(Track(Design {}, pitted_track([(50, 9)])), plan)
  expect not found.counts.has(0) and found.reports[0].profile[50].gap == gap
}
