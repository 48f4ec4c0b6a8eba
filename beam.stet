// Bends one rail under one wheel, to find which sleepers carry it.
//
// The rail is a beam, and each sleeper is a spring that can push but not pull, and only once the
// gap under it has closed. Forces are in newtons, and distances in micrometers, downward.

// How many sleepers on each side of the wheel may share its load. On ordinary track only two do.
pub const reach = 8
pub const width = 2 * reach + 1

// What the rail rests on at one sleeper. The stiffness is in newtons per micrometer.
pub data Seat { stiffness: F64, gap: F64 }

// How far the rail has gone down at each sleeper. The wheel is over the middle one.
pub type Deflections = [F64; width]

pub type Beam {
  // The rail's flexural rigidity over the cube of the sleepers' spacing, in newtons per micrometer.
  bending: F64,
  // Which sleepers were on the stone last time. That's a good first guess for the next wheel.
  touching: [Bool; width] = [true; width],
}

// A sleeper that's within this of the stone may be counted as touching it or not, so that rounding
// can't make the search go back and forth. But that lets a stiff sleeper pull a little, which under
// a very light wheel can itself send the search in circles. It then starts again with the next.
const tolerances = [1e-3, 1e-5, 1e-7, 1e-9]

// A hanging sleeper next to the wheel is left a spring that's this much weaker than the rail, which
// keeps the rail from toppling when a guess rests it on one sleeper or none. Those further off get
// none, since some guesses leave them out, and the search only ends if all solve the same problem.
const faint = 1e-9

// Guesses are mended all at once for this many rounds, which nearly always settles them. After
// that they're mended one at a time, which is slower but, if exact, can't go in circles (Murty's
// rule).
const bold_rounds = 12

const sixth = 1.0 / 6.0

pub fn Beam.new(bending: F64) -> Beam { Beam { bending } }

// How far the ground under a sleeper is pressed down, when the rail is deflected that much.
pub fn Seat.squeeze(self, deflection: F64) -> F64 {
  if deflection > @gap { deflection - @gap } else { 0.0 }
}

// Puts a wheel on the middle seat, and returns the rail's shape.
pub fn Beam.press(edit self, seats: [Seat], force: F64) -> Deflections {
  require seats.size == width

  for tolerance in tolerances {
    if @search(seats, force, tolerance) is some(shape) { return shape }
  }

  panic("the search for touching sleepers went in circles at every tolerance")
}

// Returns none if it has gone in circles.
fn Beam.search(edit self, seats: [Seat], force: F64, tolerance: F64) -> Deflections? {
  require seats.size == width

  for round in 0..bold_rounds + (1 << width) {
    shape = @bend(seats, force)
    var is_settled = true
    for i in 0..width {
      overlap = shape[i] - seats[i].gap
      if (if @touching[i] { overlap < -tolerance } else { overlap > tolerance }) {
        @touching[i] = not @touching[i]
        is_settled = false
        if round >= bold_rounds { break }
      }
    }

    if is_settled { return shape }
  }

  none
}

// Returns the rail's shape if the guess about which sleepers touch is right.
fn Beam.bend(self, seats: [Seat], force: F64) -> Deflections {
  require seats.size == width

  // Past the outermost sleepers that touch, nothing bends the rail, so that part needs no solving.
  var first = 0, last = width - 1
  while first < reach - 1 and not @touching[first] { first += 1 }
  while last > reach + 1 and not @touching[last] { last -= 1 }

  var pushes = [Push {}; width]
  for i in first..=last {
    prop = if (i - reach).abs() == 1 { faint * @bending } else { 0.0 }
    spring = if @touching[i] { seats[i].stiffness } else { prop }
    pushes[i] = Push { spring, load: spring * seats[i].gap + if i == reach { force } else { 0.0 } }
  }

  var shape = [0.0; width]
  solve(pushes[first..last + 1], @bending, edit shape[first..last + 1])

  // The outermost span is curved, so the straight part leaves it at a slope of its own.
  curl = sixth / @bending
  first_slope = shape[first] - shape[first + 1] + curl * pushes[first].force(shape[first])
  last_slope = shape[last] - shape[last - 1] + curl * pushes[last].force(shape[last])
  for i in reverse 0..first { shape[i] = shape[i + 1] + first_slope }
  for i in last + 1..width { shape[i] = shape[i - 1] + last_slope }
  shape
}

// What acts on the rail at one sleeper.
data Push { load: F64 = 0.0, spring: F64 = 0.0 }

fn Push.force(self, deflection: F64) -> F64 { @load - @spring * deflection }

// The weights of five deflections in a row, and what they add up to.
data Equation { two_back: F64, back: F64, own: F64, next: F64, second: F64, total: F64 }

// Clapeyron's three-moment equation at one sleeper, with the moments eliminated. The rail has a
// moment at each sleeper but the outermost. That ties the sleeper to its two neighbors, and spreads
// a sixth of its force to each of them.
inline fn equation(pushes: [Push], bending: F64, i: Int) -> Equation {
  before = if i > 1 { bending } else { 0.0 }
  here = if 0 < i < pushes.size - 1 { bending } else { 0.0 }
  after = if i < pushes.size - 2 { bending } else { 0.0 }
  behind = if i > 1 { pushes[i - 1] } else { Push {} }
  kept = if 0 < i < pushes.size - 1 { 4.0 * sixth } else { 1.0 }
  ahead = if i < pushes.size - 2 { pushes[i + 1] } else { Push {} }

  Equation {
    two_back: before,
    back: sixth * behind.spring - 2.0 * (before + here),
    own: kept * pushes[i].spring + before + 4.0 * here + after,
    next: sixth * ahead.spring - 2.0 * (here + after),
    second: after,
    total: kept * pushes[i].load + sixth * (behind.load + ahead.load),
  }
}

// An equation after elimination: its own deflection, plus those shares of the next two, is `total`.
data Row { next: F64 = 0.0, second: F64 = 0.0, total: F64 = 0.0 }

// Finds the shape of a rail with free ends, by Gaussian elimination.
fn solve(pushes: [Push], bending: F64, edit shape: [F64]) {
  require shape.size == pushes.size, pushes.size <= width

  var rows = [Row {}; width], far = Row {}, near = Row {}
  for i in 0..pushes.size {
    given = equation(pushes, bending, i)
    back = given.back - given.two_back * far.next
    scale = 1.0 / (given.own - given.two_back * far.second - back * near.next)
    rows[i] = Row {
      next: (given.next - back * near.second) * scale,
      second: given.second * scale,
      total: (given.total - given.two_back * far.total - back * near.total) * scale,
    }

    (far, near) = (near, rows[i])
  }

  var next = 0.0, second = 0.0
  for i in reverse 0..pushes.size {
    shape[i] = rows[i].total - rows[i].second * second - rows[i].next * next
    (next, second) = (shape[i], next)
  }
}
