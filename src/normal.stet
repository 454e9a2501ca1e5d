// What earlier nights say about one gap between two cues.

pub const min_nights_for_steady = 5
pub const min_tolerance = 500ms

// A stop that nobody announced shows up as a gap that overruns by more than this, and by more than
// a quarter.
const min_hold = 1m

// A steady gap is one that the show repeats closely, as under music. It has a tolerance, which is
// how far from `typical` it may be and still be in step.
pub data Normal { typical: Duration, tolerance: Duration?, nights: Size }

// The median and the spread both ignore the wildest nights, so a bad night doesn't become the norm.
pub fn learn(lengths: [Duration]) -> Normal? {
  claim (result is none) == lengths.is_empty()

  // The typical length is never outside what the show has really done.
  claim if result is some(normal) {
    lengths.any(length => length <= normal.typical)
      and lengths.any(length => length >= normal.typical)
  }

  // No gap is steady before its fifth night, and no cue is out of step by half a second or less.
  claim if result is some(normal) and normal.tolerance is some(tolerance) {
    lengths.size >= 5 and tolerance >= 500ms
  }

  if lengths.is_empty() { return none }
  typical = median(lengths)

  // Two nights in three were within `spread` of the typical length. Asking for more would stop a
  // cue from being listed just because it's often fluffed.
  distances = lengths.map(length => (length - typical).abs()).sorted()
  spread = distances[(lengths.size * 2).ceil_div(3) - 1]
  is_steady = lengths.size >= min_nights_for_steady and spread <= max(500ms, typical / 20)
  tolerance = if is_steady { max(spread * 4, min_tolerance) } else { none }
  Normal { typical, tolerance, nights: lengths.size }
}

fn median(lengths: [Duration]) -> Duration {
  require not lengths.is_empty()

  sorted = lengths.sorted()
  low = sorted[(sorted.size - 1) / 2]
  low + (sorted[sorted.size / 2] - low) / 2
}

// Returns how late (or, if negative, how early) a gap of this length ends, if that's out of step.
pub fn Normal.deviation(self, length: Duration) -> Duration? {
  tolerance = try @tolerance
  if (length - @typical).abs() > tolerance { length - @typical } else { none }
}

// Whether a gap is so long that the show must have stopped in it. If a scene really has grown,
// correcting its planned gap lets it be learned again. A gap is negative if its cues fired out of
// turn, and a stop can lie between those too.
pub fn is_hold(length: Duration, planned: Duration, normal: Normal?) -> Bool {
  expected = max(planned, normal?.typical else planned)
  length.abs() > expected + max(min_hold, expected / 4)
}
