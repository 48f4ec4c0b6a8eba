import ./samples { dipped_track, express, freight, level_track, repair_of }
import ./survey { twice_dip }

fn worn(survey: [Sleeper], train: Train, times: Size) -> List<Sleeper> {
  var track = Track(Design {}, survey)
  track.run(train, times)
  track.profile()
}

test "level track settles evenly, at the stone's rate" {
  // 40,000 axles that each press the ground 0.6334 mm make 120 × 0.6334^2.5 = 38.3 micrometers.
  expect worn(level_track(20), express, 1_000).all(one => one.height == -38 and one.gap == 0)
}

test "a dip deepens itself under fast trains, but not under crawling ones" {
  survey = dipped_track(41, 6_000)
  expect twice_dip(worn(survey, express, 20_000), 20, 6) / 2 > 6_050
  expect twice_dip(worn(survey, Train { ..express, speed: 1 }, 20_000), 20, 6) / 2 == 6_000
}

test "soft ground makes a dip in level track" {
  var survey = level_track(41)
  for at in 14..=26 { survey[at].stiffness = 15_000 }
  expect twice_dip(worn(survey, freight, 2_000), 20, 12) / 2 > 3_000
}

test "sleepers come to hang beside a bridge, which doesn't move" {
  var survey = level_track(30)
  for at in 0..6 { survey[at].is_on_bridge = true }
  after = worn(survey, freight, 5_000)
  expect after[..6] == survey[..6]

  // 600,000 axles that each press the ground 0.838 mm make 1,800 × 0.838^2.5 = 1,158 micrometers.
  expect (after[25].stone_level() + 1_158).abs() <= 2

  // The bridge holds the rail up, so most of what the next sleeper's stone settles is a gap. It
  // takes that sleeper's load too, so the stone there settles less than elsewhere.
  expect after[6..9].all(sleeper => sleeper.gap > 0)
  expect after[6].gap > -after[6].height and after[6].stone_level() > after[25].stone_level()
}

test "an empty track, no trains or no axles change nothing" {
  expect worn([], express, 5).is_empty()
  survey = dipped_track(21, 3_000)
  expect worn(survey, express, 0) == survey
  expect worn(survey, Train { ..express, axles: 0 }, 5) == survey
}

test "a repaired dip comes back where it was, quickly at first" {
  // The chord reaches past the dip's shoulders, where the kinked rail holds sleepers up.
  var track = Track(Design {}, dipped_track(41, 10_000))
  track.repair(repair_of(0, 41))
  expect twice_dip(track.sleepers, 20, 15) == 0

  track.run(express, 10_000)
  early = twice_dip(track.sleepers, 20, 15) / 2
  track.run(express, 10_000)
  expect 1_000 < early < twice_dip(track.sleepers, 20, 15) / 2 < early * 3 / 2
}

test "a repair that's off the track, or backward, is refused" {
  var track = Track(Design {}, level_track(10))
  repair = each(repair_of(5, 11), repair_of(6, 5), repair_of(11, 11))
  expect track.repair(repair) fails OffTrack { .. }
}
