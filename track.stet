// A length of track, as trains and repairs change it.
//
// Settlement goes from the trains into the profile in four stages:
// 1. `wear` counts each train, and `gathered` adds up the most that it settles any sleeper.
// 2. Once that reaches the design's step, or the count is full, `wear.add_up` turns the count into
//    what each sleeper is `owed`.
// 3. `sink_stone` takes the whole micrometers from `owed`. It opens the sleeper's gap by that much,
//    and adds it to `settled`.
// 4. `sag_rail` lowers the rail into those gaps, as far as its weight takes it.
// A repair takes stage 2 early, and what's then owed waits for the next stage 3.

import ./design { Design }
import ./rail { Rail, sag_rail }
import ./settle { sink_stone }
import ./survey { GaveWay, Sleeper, have_only_sunk }
import ./tamper { OffTrack, Repair, are_repaired, tamp }
import ./wear { Wear }
import ./wheels { Train }

pub type Track {
  design: Design,
  pub readonly sleepers: List<Sleeper>,
  rail: Rail,
  // Settlement that's too small to show yet, in micrometers.
  owed: List<F64>,
  // How far trains have lowered each sleeper's stone since the survey, whatever repairs put back.
  settled: List<Size>,
  wear: Wear,
  // The most that any sleeper can have settled since the profile last did.
  gathered: F64 = 0.0,
}
  claim @rail.unbent.size == @sleepers.size and @settled.size == @sleepers.size

  // Trains wear the track as it is now, and not as it was before it settled or was repaired.
  claim @wear.is_fresh(@sleepers, @design.step)
  claim @wear.remembers_truly(@design)

// Whether the track still measures from the same survey, has added just what the stone has sunk to
// its record of that, and has let no sleeper outrun the stone near it.
spec fn keeps_to_stone(before: Track, after: Track) -> Bool {
  after.rail.unbent == before.rail.unbent
    and after.sleepers.size == before.sleepers.size
    and before.sleepers.size == before.rail.unbent.size
    and every at in 0..before.sleepers.size {
      after.settled[at] - before.settled[at]
          == before.sleepers[at].stone_level() - after.sleepers[at].stone_level()
        and if before.rail.follows_stone(before.settled, before.sleepers, at) {
          after.rail.follows_stone(after.settled, after.sleepers, at)
        }
    }
}

export fn Track.new(design: Design, survey: [Sleeper]) -> Track {
  claim result.sleepers == survey
  claim result.rail.voids == survey.map(sleeper => sleeper.gap)
  claim every at, sleeper in survey {
    result.rail.unbent[at] == sleeper.height
      and result.settled[at] == 0
      and result.rail.follows_stone(result.settled, survey, at)
  }

  Track {
    design,
    sleepers: survey,
    rail: Rail(survey),
    owed: List.filled(survey.size, 0.0),
    settled: List.filled(survey.size, 0),
    wear: Wear(survey),
  }
}

// Returns every sleeper as it is now.
export fn Track.profile(self) -> List<Sleeper> {
  claim result == @sleepers

  @sleepers
}

// Runs a train over the whole track, `times` times.
export fn Track.run(edit self, train: Train, times: Size) fails GaveWay {
  // Passing trains never undo settlement, and never move a bridge.
  claim have_only_sunk(old @sleepers, @sleepers)

  // Nor do they make the track forget a void that the survey found.
  claim @rail.voids == old @rail.voids

  // Nor do they lower an unrepaired sleeper further than they've lowered the stone within 8 of it.
  claim keeps_to_stone(old self, self)

  for _ in 0..times { @run_one(train) }
}

fn Track.run_one(edit self, train: Train) {
  claim have_only_sunk(old @sleepers, @sleepers)
  claim keeps_to_stone(old self, self)

  // A train that's refused wears nothing, either now or later.
  claim if fails {
    identical(self, Track { ..old self, wear: @wear }) and @wear.has_same_count(old @wear)
  }

  gathered = @gathered + @wear.count(@design, train)
  if gathered < F64(@design.step) and not @wear.is_full() {
    @gathered = gathered
    return
  }

  @settle() catch e {
    @wear.take_back(train)
    fail e
  }
}

// Puts the settlement that has gathered into the profile, or else changes nothing.
fn Track.settle(edit self) {
  claim have_only_sunk(old @sleepers, @sleepers)
  claim keeps_to_stone(old self, self)

  // The stone may give way, so what's owed and the count are only changed once it has sunk.
  var owed = copy @owed
  @wear.add_up(@design.stone, edit owed)
  sink_stone(edit @sleepers, edit owed, edit @settled)
  @owed = owed
  @wear.start_count()
  sag_rail(@design, @rail, @settled, edit @sleepers)
  @wear.notice(@sleepers, @design.step)
  @gathered = 0.0
}

// Lifts a stretch out of its dips, and repacks its stone.
export fn Track.repair(edit self, repair: Repair) fails OffTrack {
  claim succeeds == (repair.stretch.start <= repair.stretch.end <= @sleepers.size)
  claim if fails OffTrack { stretch } { stretch == repair.stretch }
  claim if succeeds {
    are_repaired(old @sleepers, @sleepers, repair)
  } else {
    identical(self, old self)
  }

  // However it ends, the machine hasn't dug out any stone, or torn the rail from a bridge.
  claim every at in 0..@sleepers.size {
    @sleepers[at].stone_level() >= (old @sleepers)[at].stone_level()
      and if @sleepers[at].is_on_bridge { @sleepers[at].height == (old @sleepers)[at].height }
  }

  // A surveyed void is forgotten where the machine packs it, and nowhere outside its stretch. One
  // on a bridge makes no difference, since a gap there never changes.
  claim if succeeds {
    @rail.voids.size == (old @rail.voids).size and every at, void in old @rail.voids {
      @rail.voids[at] == if repair.stretch.has(at) { 0 } else { void }
    }
  }

  // A repair somewhere else doesn't let a sleeper sink further than the stone near it.
  claim @rail.unbent == old @rail.unbent and @settled == old @settled
  claim every at in 0..@sleepers.size {
    if not repair.stretch.has(at) and (old @rail).follows_stone(old @settled, old @sleepers, at) {
      @rail.follows_stone(@settled, @sleepers, at)
    }
  }

  repair.check_fits(@sleepers.size)

  // The trains so far ran on the track as it was.
  @wear.add_up(@design.stone, edit @owed)
  @wear.start_count()

  tamp(@design.stone, repair, edit @sleepers)
  @rail.forget_voids(repair.stretch)
  @wear.notice_within(repair.stretch, @sleepers, @design.step)
}
