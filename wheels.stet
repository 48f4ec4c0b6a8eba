// Rolls a wheel along the track, to find how hard it presses the ground under each sleeper.
// Forces are in newtons, and distances in micrometers.

import ./beam { Beam, Seat, reach, width }
import ./design { Design, gravity }
import ./limits { Speed }
import ./survey { GaveWay, Sleeper, Stretch }

// In kilograms, for a whole axle.
pub type AxleMass = Int where 20 <= it <= 100_000

// A train whose axles are all alike. Give a locomotive and its wagons as two trains.
// Each different load, unsprung mass or speed adds to a forecast's time, but a length doesn't.
pub data Train {
  axles: Size,
  // All that one axle puts on the rails when it stands still, in kilograms.
  axle_load: AxleMass,
  // The part of that which is below the springs, and so has to follow every dip.
  unsprung_mass: AxleMass,
  // In kilometers an hour.
  speed: Speed,
} where unsprung_mass <= axle_load

// A kind of axle, which is all that a wheel's force depends on. Trains of any length may share one.
pub data Axle { load: AxleMass, unsprung_mass: AxleMass, speed: Speed }

pub fn Train.axle(self) -> Axle {
  Axle { load: @axle_load, unsprung_mass: @unsprung_mass, speed: @speed }
}

// No rail would survive a blow of a thousand tonnes.
const breaking_force = 1e7

// A sleeper's squeeze depends on no sleeper that's further away than this.
pub const influence = 2 * reach + 1

// Returns the furthest that the ground under each sleeper of a stretch is pressed down as one wheel
// goes by. `sleepers` may be cut off at `influence` from the stretch.
pub fn peak_squeezes(
  design: Design,
  axle: Axle,
  sleepers: [Sleeper],
  stretch: Stretch,
) -> List<F64> {
  require stretch.start <= stretch.end <= sleepers.size

  if sleepers.is_empty() { return [] }

  seats = padded_seats(sleepers)
  var rail = Beam(design.bending()), peaks = List.filled(seats.size, 0.0)
  forces = wheel_forces(design, axle, sleepers, seats)

  // A wheel that's further off doesn't press the stretch, and near a cut its force is wrong.
  for at in max(stretch.start - reach, 0)..min(stretch.end + reach, sleepers.size) {
    force = forces[at]
    if force > breaking_force { fail GaveWay { sleeper: at } }
    if force <= 0.0 { continue }  // The wheel has left the rail.

    shape = rail.press(seats[at..at + width], force)
    for i in 0..width {
      squeeze = seats[at + i].squeeze(shape[i])
      if squeeze > peaks[at + i] { peaks[at + i] = squeeze }
    }
  }

  copy peaks[reach + stretch.start..reach + stretch.end]
}

// The track is taken to go on past each end as it is at that end.
fn padded_seats(sleepers: [Sleeper]) -> List<Seat> {
  require not sleepers.is_empty()

  List.filled_by(sleepers.size + 2 * reach, i => {
    sleeper = sleepers[(i - reach).clamp(0, sleepers.size - 1)]
    Seat { stiffness: F64(sleeper.stiffness) / 1_000.0, gap: F64(sleeper.gap) }
  })
}

// Returns the wheel's force over each sleeper: its load, and what it takes to turn the unsprung
// mass along its path. That's the path of the loaded rail, so a hidden gap or soft ground is a dip.
fn wheel_forces(design: Design, axle: Axle, sleepers: [Sleeper], seats: [Seat]) -> List<F64> {
  load = gravity * F64(axle.load) / 2.0
  var rail = Beam(design.bending()), path = List<F64>()
  for at, sleeper in sleepers {
    path.push(F64(sleeper.height) - rail.press(seats[at..at + width], load)[reach])
  }

  sleepers_a_second = F64(axle.speed) / 3.6 * 1_000.0 / F64(design.spacing)
  inertia = 1e-6 * F64(axle.unsprung_mass) / 2.0 * sleepers_a_second.powi(2)
  List.filled_by(path.size, at => {
    turn = if 0 < at < path.size - 1 { path[at - 1] - 2.0 * path[at] + path[at + 1] } else { 0.0 }
    load + inertia * turn
  })
}
