import random
import ./limits { Limit, Restriction, find_restrictions }
import ./plain { PlainTrack, any_design, any_repair, any_survey }
import ./samples { dipped_track, express, freight, level_track, pitted_track, repair_of }
import ./survey { Stretch, twice_dip }

fn worn(survey: [Sleeper], train: Train, times: Size) -> List<Sleeper> {
  var track = Track(Design {}, survey)
  track.run(train, times)
  track.profile()
}

test "level track settles evenly, at the stone's rate" {
  // 40,000 axles that each press the ground 0.6334 mm make 120 × 0.6334^2.5 = 38.3 micrometers.
  var track = Track(Design { step: 0 }, level_track(20))
  track.run(express, 1_000)
  expect track.sleepers.all(one => one.height == -38 and one.gap == 0)
}

test "a dip deepens itself under fast trains, but not under crawling ones" {
  survey = dipped_track(41, 6_000)
  expect twice_dip(worn(survey, express, 20_000), 20, 6) / 2 > 6_050
  expect twice_dip(worn(survey, Train { ..express, speed: 1 }, 20_000), 20, 6) / 2 == 6_000
}

test "soft ground makes a dip in level track" {
  var survey = level_track(41)
  for at in 14..=26 { survey[at].stiffness = 15_000 }
  expect twice_dip(worn(survey, freight, 2_000), 20, 12) / 2 > 3_000
}

test "only a gap row sees a short hollow that the rail spans" {
  // Three sleepers have loose stone, which settles much further than the rest.
  var survey = level_track(41)
  for at in 19..22 { survey[at].looseness = 20_000 }
  after = worn(survey, freight, 1_000)
  expect find_restrictions(after, [Limit { defect: :dip(8), size: 1_000, speed: 60 }]).is_empty()
  expect find_restrictions(after, [Limit { defect: :gap, size: 1_000, speed: 60 }])
    == [Restriction { stretch: Stretch { start: 19, end: 22 }, speed: 60 }]
}

test "sleepers come to hang beside a bridge, which doesn't move" {
  var survey = level_track(30)
  for at in 0..6 { survey[at].is_on_bridge = true }
  var track = Track(Design { step: 0 }, survey)
  track.run(freight, 5_000)
  after = track.profile()
  expect after[..6] == survey[..6]

  // 600,000 axles that each press the ground 0.838 mm make 1,800 × 0.838^2.5 = 1,158 micrometers.
  expect (after[25].stone_level() + 1_158).abs() <= 2

  // The bridge holds the rail up, so most of what the next sleeper's stone settles is a gap. It
  // takes that sleeper's load too, so the stone there settles less than elsewhere.
  expect after[6..9].all(sleeper => sleeper.gap > 0)
  expect after[6].gap > -after[6].height and after[6].stone_level() > after[25].stone_level()
}

test "an empty track, no trains or no axles change nothing" {
  expect worn([], express, 5).is_empty()
  survey = dipped_track(21, 3_000)
  expect worn(survey, express, 0) == survey
  expect worn(survey, Train { ..express, axles: 0 }, 5) == survey
}

test "a repaired dip comes back where it was, quickly at first" {
  // The chord reaches past the dip's shoulders, where the kinked rail holds sleepers up.
  var track = Track(Design {}, dipped_track(41, 10_000))
  track.repair(repair_of(0, 41))
  expect twice_dip(track.sleepers, 20, 15) == 0

  track.run(express, 10_000)
  early = twice_dip(track.sleepers, 20, 15) / 2
  track.run(express, 10_000)
  expect 1_000 < early < twice_dip(track.sleepers, 20, 15) / 2 < early * 3 / 2
}

test "the first train after a repair runs on the loose stone that it left" {
  // Firm stone would settle 3.83 micrometers. A millimeter of looseness starts it 21 times as
  // fast, which comes to 1,050 × (1 - e^(-0.02 × 3.83)) = 77.4.
  var track = Track(Design { step: 0 }, level_track(20))
  track.run(express, 1)
  track.repair(repair_of(0, 20))
  track.run(Train { ..express, axles: 4_000 }, 1)
  expect track.sleepers.all(one => one.height == -77 and one.looseness == 923)
}

test "a chord of 0 only repacks" {
  var survey = pitted_track([(50, 9)])
  survey[50].gap = 2_000
  var track = Track(Design {}, survey), expected = copy survey
  track.repair(Repair { ..repair_of(50, 51, 30_000), chord: 0 })
  expected[50] = Sleeper { ..survey[50], gap: 0, looseness: 1_600 }
  expect track.profile() == expected
}

test "a repair that's off the track, or backward, is refused" {
  var track = Track(Design {}, level_track(10))
  repair = each(repair_of(5, 11), repair_of(6, 5), repair_of(11, 11))
  expect track.repair(repair) fails OffTrack { .. }
}

// Uneven track over several sections, with soft ground, gaps, loose stone and a bridge.
fn rough_track(seed: u64) -> List<Sleeper> {
  var rng = random.new(seed)
  List.filled_by(290, at => Sleeper {
    height: rng.below(1_500),
    stiffness: 30_000 + rng.below(40_000),
    is_on_bridge: 120 <= at < 126,
    gap: if rng.chance(0.2) { rng.below(2_000) } else { 0 },
    looseness: if at > 240 { 1_000 } else { 0 },
  })
}

fn plainly_worn(survey: [Sleeper], trains: [Train]) -> List<Sleeper> {
  var plain = PlainTrack(Design {}, survey)
  for train in trains { plain.run(train) }
  plain.sleepers
}

test "with no step, any trains and repairs give just what the plain version does" (seed: u64) {
  var rng = random.new(seed)
  design = any_design(edit rng)
  size = rng.below(if rng.chance(0.2) { 280 } else { 20 })
  survey = any_survey(edit rng, size)
  var track = Track(design, survey), plain = PlainTrack(design, survey)
  for _ in 0..8 {
    if rng.chance(0.4) {
      repair = any_repair(edit rng, size)
      track.repair(repair)
      plain.repair(repair)
    } else {
      (train, times) = (if rng.chance(0.5) { express } else { freight }, rng.below(3))
      track.run(train, times)
      for _ in 0..times { plain.run(train) }
    }

    expect track.profile() == plain.sleepers
  }
}

test "working in steps stays within a step of working out every train" {
  survey = rough_track(each(1, 2))
  trains = List.filled_by(400, i => if i % 3 == 0 { freight } else { express })
  plain = plainly_worn(survey, trains)
  expect plain[270].stone_level() < survey[270].stone_level() - 100

  for step in [0, 25, 50] {
    var track = Track(Design { step }, survey)
    for train in trains { track.run(train, 1) }
    for at, sleeper in track.sleepers {
      expect (sleeper.height - plain[at].height).abs() <= step
      expect (sleeper.stone_level() - plain[at].stone_level()).abs() <= step
    }
  }
}

test "it makes no difference how the trains are split among calls" {
  var track = Track(Design {}, rough_track(3))
  for times in [1, 0, 7, 292] { track.run(freight, times) }
  expect track.sleepers == worn(rough_track(3), freight, 300)
}

test "no train is forgotten when each has a weight of its own" {
  trains = List.filled_by(3 * 256, i => Train { ..express, axle_load: 17_000 + i })
  var track = Track(Design {}, level_track(3))
  for train in trains { track.run(train, 1) }
  expect track.sleepers == plainly_worn(level_track(3), trains)
}

test "frequent repairs elsewhere don't hold back settlement" {
  var track = Track(Design {}, level_track(20))
  for _ in 0..100 {
    track.run(express, 20)
    track.repair(repair_of(0, 0))
  }

  expect track.sleepers == worn(level_track(20), express, 2_000)
  expect track.sleepers[0].height == -50
}

test "track that gives way names the sleeper, and goes on refusing trains" {
  var survey = level_track(300)
  for at in 201..300 { survey[at].height = 5_000_000 }
  var track = Track(Design {}, survey)
  for _ in 0..2 { expect track.run(express, 1) fails GaveWay { sleeper: 200 } }
}

test "any train on any track either runs or gives way" (
  design: Design,
  survey: List<Sleeper>,
  train: Train,
) {
  var track = Track(design, survey)
  track.run(train, 2) catch e { expect e.sleeper < survey.size }
  for at, sleeper in track.sleepers { expect sleeper.height <= survey[at].height }
}

test "track that bears a train doesn't give way where a section's view of it is cut off" {
  // The sections see up to sleeper 144, and from 111. Each took the gaps to go on past there.
  first = each(110, 111, 142, 143)
  var survey = level_track(160)
  for at in first..first + 3 { survey[at].gap = 1_000_000 }
  hammer = Train { ..express, axles: 1, unsprung_mass: 17_000, speed: 800 }
  var track = Track(Design { step: 0 }, survey)
  track.run(hammer, 1)
  expect track.sleepers == plainly_worn(survey, [hammer])
}

test "a surveyed void isn't closed by a train that settles nothing" {
  var survey = level_track(41)
  for at in 15..26 { survey[at].gap = 5_000 }
  var track = Track(Design { step: 0 }, survey)
  track.run(express, 1)
  expect track.sleepers[20] == survey[20]
}

test "a profile that's saved and loaded again doesn't sag a second time" {
  var survey = level_track(30)
  for at in 0..6 { survey[at].is_on_bridge = true }
  saved = worn(survey, freight, 30_000)
  var track = Track(Design { step: 0 }, saved)
  track.run(Train { ..freight, axles: 0 }, 1)
  for at, sleeper in track.sleepers { expect sleeper == saved[at] }
}

test "until it's repaired, a sleeper sinks no further than stone within 8 of it has" (seed: u64) {
  // Deep and ragged voids meet trains that settle next to nothing, and even ones meet any train.
  is_ragged = each(false, true)
  var rng = random.new(seed)
  var survey = any_survey(edit rng, rng.below(80))
  for _ in 0..3 {
    (void, gap) = (any_repair(edit rng, survey.size).stretch, rng.below(8_000))
    for at in void.start..void.end {
      survey[at].gap = if is_ragged { rng.below(20_000) } else { gap + rng.below(100) }
    }
  }

  var track = Track(Design { ..any_design(edit rng), step: 50 * rng.below(2) }, survey)
  var settled = List.filled(survey.size, 0), repaired = List<Stretch>()
  for few_axles in [0, 0, 1, 1, 2, 2, 100, 100] {
    if rng.chance(0.3) {
      // It's short, so that most of the track is left to be judged.
      var repair = any_repair(edit rng, survey.size)
      repair.stretch.end = min(repair.stretch.end, repair.stretch.start + 10)
      track.repair(repair)
      repaired.push(repair.stretch)
    }

    before = track.profile()
    track.run(Train { ..freight, axles: if is_ragged { few_axles } else { rng.below(300) } }, 5)
    for at, now in track.sleepers { settled[at] += before[at].stone_level() - now.stone_level() }
    for at, now in track.sleepers {
      if repaired.any(stretch => stretch.has(at)) { continue }
      nearby = settled[max(at - 8, 0)..min(at + 9, survey.size)]
      expect nearby.any(drop => survey[at].height - now.height <= drop)
    }
  }
}

test "a rail that's surveyed as hanging everywhere still follows the stone down" {
  survey = level_track(20).map(sleeper => Sleeper { ..sleeper, gap: 300 })
  var track = Track(Design { step: 0 }, survey)
  track.run(express, 1_000)
  expect track.sleepers.all(one => one.height == -38 and one.gap == 300)
}

test "a void narrows as its neighbors sink, and once it's packed it's forgotten" {
  // A wheel bends this span by about 20 mm, so none reaches the stone.
  var survey = level_track(41)
  for at in 18..23 { survey[at].gap = 40_000 }
  after = worn(survey, freight, 5_000)
  expect after[20].stone_level() == -40_000 and after[20].height <= after[17].height < -1_000

  var track = Track(Design {}, survey)
  track.repair(repair_of(0, 41))
  packed = track.profile()
  track.run(freight, 5_000)
  expect track.sleepers == worn(packed, freight, 5_000)
}

test "a repair far away doesn't let a surveyed void close" {
  var survey = level_track(200)
  for at in 95..106 { survey[at].gap = 5_000 }
  var track = Track(Design {}, survey)
  track.repair(each(repair_of(0, 20, 30_000), repair_of(180, 200, 30_000)))
  track.run(freight, 1_000)
  expect track.sleepers[100].gap > 4_900
  expect find_restrictions(track.sleepers, [Limit { defect: :gap, size: 4_000, speed: 120 }])
    == [Restriction { stretch: Stretch { start: 95, end: 106 }, speed: 120 }]
}

test "a train that was refused doesn't stop the trains after it" {
  var track = Track(Design {}, level_track(20))
  expect track.run(Train { ..express, axles: 2_000_000_000 }, 1) fails GaveWay { sleeper: 0 }
  expect track.run(express, 1) succeeds
}

test "trains that were refused don't wear the track once it's repaired" {
  var survey = level_track(60)
  for at in 0..20 { survey[at].gap = 1_000_000 }
  var track = Track(Design { step: 0 }, survey)
  for _ in 0..10 {
    expect track.run(Train { ..freight, axles: 1_000 }, 1) fails GaveWay { .. }
  }

  track.repair(repair_of(0, 20))
  track.run(Train { ..freight, axles: 0 }, 1)
  expect track.sleepers[50] == survey[50]
}

test "a track that has refused any trains wears just as if they had never come" (seed: u64) {
  var rng = random.new(seed)
  design = Design { ..any_design(edit rng), step: rng.below(300) }
  var survey = any_survey(edit rng, rng.below(if rng.chance(0.2) { 280 } else { 20 }))
  for edit sleeper in survey {
    if rng.chance(0.02) { sleeper.height = -5_000 }
  }

  // One of these sinks the stone too far, and the other breaks the rail.
  endless = Train { ..freight, axles: 1 << 50 }
  hammer = Train { axles: 1, axle_load: 100_000, unsprung_mass: 100_000, speed: 400 }
  var track = Track(design, survey), spared = Track(design, survey)
  for _ in 0..12 {
    if rng.chance(0.2) {
      repair = any_repair(edit rng, survey.size)
      track.repair(repair)
      spared.repair(repair)
    }

    train = [express, freight, endless, hammer][rng.below(4)]
    var trial = copy spared
    is_borne = bears(edit trial, train)
    if is_borne { spared = trial }
    expect bears(edit track, train) == is_borne
    expect track.sleepers == spared.sleepers
  }
}

fn bears(edit track: Track, train: Train) -> Bool {
  track.run(train, 1) catch _ { return false }
  true
}

test "a long train uses up the stone's looseness as it goes" {
  // A heavy-haul train on soft ground that has just been repacked, whole and wagon by wagon.
  survey = List.filled(20, Sleeper { height: 0, stiffness: 15_000, looseness: 5_000 })
  wagon = Train { axles: 4, axle_load: 32_000, unsprung_mass: 2_000, speed: 70 }
  var whole = Track(Design { step: 0 }, survey), split = Track(Design { step: 0 }, survey)
  whole.run(Train { ..wagon, axles: 1_000 }, 1)
  split.run(wagon, 250)
  expect (whole.sleepers[9].height - split.sleepers[9].height).abs() <= 1
}

test "even track settles the same however its axles are divided into trains" (seed: u64) {
  var rng = random.new(seed)
  design = any_design(edit rng)
  sleeper = Sleeper {
    height: 0,
    stiffness: 15_000 + rng.below(60_000),
    looseness: rng.below(5_000),
  }

  var whole = Track(design, List.filled(3, sleeper)), split = copy whole, total = 0
  for _ in 0..8 {
    axles = rng.below(500)
    split.run(Train { ..freight, axles }, 1)
    total += axles
  }

  // Each part meets a looseness that's rounded to a micrometer.
  whole.run(Train { ..freight, axles: total }, 1)
  expect (whole.sleepers[1].height - split.sleepers[1].height).abs() <= 8
}

test "a bridge at the lowest height doesn't give way for having a gap" {
  deck = Sleeper { height: -10_000_000_000, stiffness: 200_000, is_on_bridge: true, gap: 1 }
  var track = Track(Design { step: 0 }, [deck, deck, deck])
  expect track.run(express, 1) succeeds
}

test "stone that's surveyed below the lowest height gives way before the rail can follow it" {
  sunken = Sleeper { height: -9_999_999_999, stiffness: 60_000, gap: 2 }
  var track = Track(Design { step: 0 }, [sunken, sunken])
  expect track.run(express, 1) fails GaveWay { sleeper: 0 }
}
