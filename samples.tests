// Track and traffic that several modules' tests use.

import ./survey { Height, Sleeper }

pub const ordinary_ground = 60_000

pub fn sleepers_at(heights: [Height]) -> List<Sleeper> {
  heights.map(height => Sleeper { height, stiffness: ordinary_ground })
}

pub fn level_track(size: Size) -> List<Sleeper> {
  List.filled(size, Sleeper { height: 0, stiffness: ordinary_ground })
}
