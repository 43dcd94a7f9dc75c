import crc
import smooth { Function, Piece, Tolerance, capture, default_budget, default_tolerance }

// Expects a resolved function that's as near to `truth` as it says, and an estimate that's at most
// `limit`. It looks at both ends of the interval, and at places inside every piece.
pub fn expect_close(f: Function, truth: fn(F64) -> F64, limit: F64) {
  expect_close_inside(f, truth, limit)
  for x in [f.interval.low, f.interval.high] {
    if truth(x).is_finite() { expect f.at(x).value().is_near(truth(x), f.error().value()) }
  }
}

pub fn expect_close_inside(f: Function, truth: fn(F64) -> F64, limit: F64) {
  expect f.error().value() <= limit
  for piece in f.pieces {
    for i in 0..40 {
      x = piece.interval.low + (F64(i) + 0.37) / 40.0 * piece.interval.width()
      if x < piece.interval.high { expect f.at(x).value().is_near(truth(x), piece.error) }
    }
  }
}

// Expects the value at x to be unresolved, or else as near to `truth` as its piece says.
pub fn expect_covered(f: Function, x: F64, truth: F64) {
  piece = piece_at(f, x)
  if piece.is_resolved { expect f.at(x).value().is_near(truth, piece.error) }
}

// Expects the function to hardly leave its error of zero in any root's range, going by each piece's
// own error. A range's ends are rounded, so they're left out.
pub fn expect_tight_ranges(f: Function) {
  for root in f.roots().value() {
    for piece in f.pieces {
      (low, high) = (max(root.low, piece.interval.low), min(root.high, piece.interval.high))
      for share in [0.001, 0.25, 0.5, 0.75, 0.999] {
        x = low + share * (high - low)
        if low < x < high { expect f.at(x).value().abs() <= 1.5 * piece.error }
      }
    }
  }
}

pub fn piece_at(f: Function, x: F64) -> read Piece {
  f.pieces.last_where(piece => piece.interval.low <= x) else panic("a gap")
}

// Returns a number from -0.5 to 0.5 that has nothing to do with its neighbors'.
pub fn static(x: F64) -> F64 {
  mixed = (x.bits() ^ (x.bits() >> 31)) *% 0x9e37_79b9_7f4a_7c15
  F64(((mixed ^ (mixed >> 29)) *% 0xbf58_476d_1ce4_e5b9) >> 40) / 16777216.0 - 0.5
}

// Turns a drawn number, which tends to be small or round, into one from 0 to 1 that's neither.
pub fn scattered(seed: u32) -> F64 { static(F64(seed) + 1.0) + 0.5 }

// A time in seconds. The floats here are 2.4e-7 apart.
pub const epoch = 1.7e9

// Runge's function is smooth, but needs a long series from -1 to 1.
pub fn runge(x: F64) -> F64 { 1.0 / (1.0 + 25.0 * x * x) }

// This has a corner at each multiple of pi.
pub fn arches(x: F64) -> F64 { x.sin().abs() }

// A hump, with a narrow dip that a capture on 0 to 1 only sees in its search for a corner.
pub fn dipped(x: F64) -> F64 {
  1.0 / (1.0 + 100.0 * (x - 0.5).powi(2)) - 2.0 * (-((x - 0.491) / 0.0005).powi(2)).exp()
}

// Returns several such numbers from one seed.
pub fn several_scattered(count: u8, seed: u16) -> List<F64> {
  List.filled_by(count, i => scattered(u32(count) * u32(seed) + u32(i)))
}

// Returns zero from 0 to 1, with this `error` from `low` to `high` and none elsewhere. It stands
// for any function that stays within that error.
pub fn blurred_zero(error: F64, low: F64 = 0.0, high: F64 = 1.0) -> Function {
  // The values cancel, and leave only the rounding, which is then scaled to size.
  step = capture(0.0, 1.0, x => if low <= x < high { 1.0 } else { 0.0 }, breaks: [low, high])
  rounding = step.minus(step)
  blurred = rounding.scaled(error / rounding.error().value())
  expect blurred.error().value().is_near(error, 8.0 * F64.epsilon() * error)
  blurred
}

// A function, and the place of each call that was made for it, in order.
pub data Watched { f: Function, calls: List<F64> }

// Does the same as `capture`, and notes its calls.
pub fn watch(
  low: F64,
  high: F64,
  original: fn(F64) -> F64,
  budget: Size = default_budget,
  tolerance: Tolerance = default_tolerance,
  breaks: [F64] = [],
) -> Watched {
  var calls = List<F64>()
  f = capture(low, high, x => original(noted(x, edit calls)), budget, tolerance, breaks)
  Watched { f, calls }
}

// Returns the different places that were called, in order.
pub fn Watched.places(self) -> Set<u64> { Set.of(@calls.map(x => x.bits())) }

// Returns x, and adds it to `calls`. It's for what `watch` can't do, such as a call that may fail.
pub fn noted(x: F64, edit calls: List<F64>) -> F64 {
  calls.push(x)
  x
}

// Returns the places where the pieces meet.
pub fn breaks_of(f: Function) -> List<F64> { f.pieces[1..].map(piece => piece.interval.low) }

// Returns 2 + x from 0 to 3, with enough noise from 1 to 2 to leave that part unresolved.
pub fn spoiled_in_the_middle() -> Function {
  capture(
    0.0,
    3.0,
    x => 2.0 + x + if 1.0 < x < 2.0 { 1e-3 * static(x) } else { 0.0 },
    budget: 60,
    breaks: [1.0, 2.0],
  )
}

// Expects just the pieces from `low` to `high` to be unresolved.
pub fn expect_unresolved_between(f: Function, low: F64, high: F64) {
  expect not f.is_resolved()
  for piece in f.pieces {
    expect piece.is_resolved == (piece.interval.high <= low or piece.interval.low >= high)
  }
}

// Gives any text a checksum that's right, in the way that README.md describes.
pub fn signed(heading: Str, body: Str) -> Text {
  lines = "{heading}\n{body}\n"
  "{lines}crc32 {crc.crc32(0, lines).hex(8)}\n"
}
