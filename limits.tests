import ./samples { level_track, pit_limit, pit_limits, pitted_track, sleepers_at }

const dip_limits: [Limit; 2] = [
  Limit { defect: :dip(2), size: 5_000, speed: 80 },
  Limit { defect: :dip(2), size: 10_000, speed: 30 },
]

fn restriction(start: Size, end: Size, speed: Speed) -> Restriction {
  Restriction { stretch: Stretch { start, end }, speed }
}

test "a deeper dip gets the lower speed, whatever the order of the rows" {
  track = sleepers_at([0, 0, 0, -9_000, -12_000, -12_000, -9_000, 0, 0, 0])
  deep = sleepers_at([0, 0, 0, -9_000, -12_000, -9_000, 0, 0, 0])
  for rows in [copy dip_limits[..], dip_limits.reversed()] {
    expect find_restrictions(track, rows) == [restriction(4, 6, 80)]
    expect find_restrictions(deep, rows) == [restriction(4, 5, 30)]
  }
}

test "a defect of exactly the row's size counts, and half a micrometer less doesn't" {
  expect required_speeds(sleepers_at([0, 0, -5_000, 0, 0]), dip_limits)[2] == 80
  expect required_speeds(sleepers_at([-1, 0, -5_000, 0, 0]), dip_limits)[2] is none
}

test "a row of size 0 restricts perfect track, and one of a micrometer doesn't" {
  row = Limit { defect: each(Defect.gap, Defect.dip(8), Defect.hump(8)), size: 0, speed: 80 }
  expect find_restrictions(level_track(10), [row]) == [restriction(0, 10, 80)]
  expect find_restrictions(level_track(10), [Limit { ..row, size: 1 }]).is_empty()
}

test "a steady gradient needs no restriction, even at its ends" {
  slope = sleepers_at(List.filled_by(20, at => 500_000_000 + at * 15_000))
  rows = dip_limits[..] + [Limit { defect: :hump(8), size: 1, speed: 10 }]
  expect find_restrictions(slope, rows).is_empty()
}

test "humps and gaps have rows of their own, and touching restrictions keep their speeds" {
  var track = sleepers_at([0, 0, 0, 4_000, 0, 0, 0])
  for at in 2..7 { track[at].gap = 2_000 }
  rows = [
    Limit { defect: :gap, size: 2_000, speed: 60 },
    Limit { defect: :hump(1), size: 4_000, speed: 0 },
  ]

  expect find_restrictions(track, rows)
    == [restriction(2, 3, 60), restriction(3, 4, 0), restriction(4, 7, 60)]
}

test "a chord that would pass the track's end is shortened" {
  rows = [Limit { defect: :dip(1_000), size: 5_000, speed: 40 }]
  expect find_restrictions(sleepers_at([0, -5_000, 0, 0, 0]), rows) == [restriction(1, 2, 40)]
}

fn dip_around(bottom: Size) -> List<Sleeper> {
  sleepers_at(List.filled_by(100, at => min(4_000 * (at - bottom).abs() - 20_000, 0)))
}

test "a dip at the track's end is missed, though it's found further in" {
  rows = [Limit { defect: :dip(8), size: 8_000, speed: 60 }]
  expect find_restrictions(dip_around(0), rows).is_empty()
  expect find_restrictions(dip_around(50), rows) == [restriction(47, 54, 60)]
}

test "an empty track or an empty table has no restrictions" {
  expect find_restrictions([], dip_limits).is_empty()
  expect find_restrictions(level_track(5), []).is_empty()
}

test "a clearance covers each side of a defect, and is 0 unless given" {
  survey = pitted_track([(50, 9)])
  expect find_restrictions(survey, [pit_limit(10)]) == [restriction(40, 61, 80)]
  expect find_restrictions(survey, [pit_limit(0)]) == [restriction(50, 51, 80)]
  expect find_restrictions(survey, pit_limits[..1]) == [restriction(50, 51, 80)]
  expect find_restrictions(pitted_track([(50, 7)]), [pit_limit(10)]).is_empty()
}

test "a clearance stops at the ends of the track" {
  expect find_restrictions(pitted_track([(3, 9), (95, 9)]), [pit_limit(10)])
    == [restriction(0, 14, 80), restriction(85, 100, 80)]
  expect find_restrictions(pitted_track([(50, 9)]), [pit_limit(each(1_000, 1 << 56))])
    == [restriction(0, 100, 80)]
}

test "each row has its own clearance" {
  var survey = pitted_track([(20, 9)])
  for at in 70..73 { survey[at].gap = 5_000 }
  rows = [pit_limit(10), Limit { defect: :gap, size: 4_000, speed: 40, clearance: 3 }]
  expect find_restrictions(survey, rows) == [restriction(10, 31, 80), restriction(67, 76, 40)]
}

test "a clearance carries on over a bridge" {
  var survey = pitted_track([(50, 9)])
  for at in 55..70 { survey[at].is_on_bridge = true }
  expect find_restrictions(survey, [pit_limit(10)]) == [restriction(40, 61, 80)]
}

test "clearances that touch make one restriction, and those a sleeper apart don't" {
  expect find_restrictions(pitted_track([(20, 9), (41, 9), (63, 9)]), [pit_limit(10)])
    == [restriction(10, 52, 80), restriction(53, 74, 80)]
}

test "where clearances overlap the slower wins, and a faster row's still shows beyond it" {
  rows: List<Limit> = [pit_limit(10), Limit { ..pit_limits[1], clearance: 3 }]
  expect find_restrictions(pitted_track([(48, 9), (50, 13)]), each(rows, rows.reversed()))
    == [restriction(38, 47, 80), restriction(47, 54, 40), restriction(54, 61, 80)]
}
