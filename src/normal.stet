// What earlier nights say about one gap between two cues.

pub const min_nights_for_steady = 5
pub const min_tolerance = 500ms

// A stop that nobody announced shows up as a gap that overruns by more than this, and by more than
// a quarter.
const min_hold = 1m

// A steady gap is one that the show repeats closely, as under music. It has a tolerance, which is
// how far from `typical` it may be and still be in step.
pub data Normal { typical: Duration, tolerance: Duration?, nights: Size }

// The median and the spread both ignore the wildest nights, so a bad night doesn't become the norm.
pub fn learn(lengths: [Duration]) -> Normal? {
  claim (result is none) == lengths.is_empty()

  // The typical length is never outside what the show has really done.
  claim if result is some(normal) {
    lengths.any(length => length <= normal.typical)
      and lengths.any(length => length >= normal.typical)
  }

  // No gap is steady before its fifth night, and no cue is out of step by half a second or less.
  claim if result is some(normal) and normal.tolerance is some(tolerance) {
    lengths.size >= 5 and tolerance >= 500ms
  }

  // From the fifth night, a gap is steady just when two nights in three were close to typical.
  claim if result is some(normal) and lengths.size >= 5 {
    close =
      lengths.count(length => (length - normal.typical).abs() <= max(500ms, normal.typical / 20))
    (normal.tolerance is not none) == (close * 3 >= lengths.size * 2)
  }

  // A tolerance is never so wide that it hides a cue that's off by over 2 s and over a fifth.
  claim if result is some(normal) and normal.tolerance is some(tolerance) {
    tolerance <= max(2s, normal.typical / 5)
  }

  if lengths.is_empty() { return none }
  typical = median(lengths)

  // Two nights in three were within `spread` of the typical length. Asking for more would stop a
  // cue from being listed just because it's often fluffed.
  distances = lengths.map(length => (length - typical).abs()).sorted()
  spread = distances[(lengths.size * 2).ceil_div(3) - 1]
  spec limit = max(500ms, typical / 20)
  prove distances.count(distance => distance <= limit)
    == lengths.count(length => (length - typical).abs() <= limit)
  proof sorted_count(distances, (lengths.size * 2).ceil_div(3) - 1, limit)
  is_steady = lengths.size >= min_nights_for_steady and spread <= max(500ms, typical / 20)
  tolerance = if is_steady { max(spread * 4, min_tolerance) } else { none }
  Normal { typical, tolerance, nights: lengths.size }
}

// In a sorted list, an item is within a limit just when more items are than come before it.
proof fn sorted_count(distances: [Duration], index: Int, limit: Duration) {
  require distances.is_sorted() and 0 <= index < distances.size

  claim (distances[index] <= limit) == (distances.count(distance => distance <= limit) > index)
}

fn median(lengths: [Duration]) -> Duration {
  require not lengths.is_empty()

  sorted = lengths.sorted()
  low = sorted[(sorted.size - 1) / 2]
  low + (sorted[sorted.size / 2] - low) / 2
}

// Returns how late (or, if negative, how early) a gap of this length ends, if that's out of step.
pub fn Normal.deviation(self, length: Duration) -> Duration? {
  tolerance = try @tolerance
  if (length - @typical).abs() > tolerance { length - @typical } else { none }
}

// Whether a gap is so long that the show must have stopped in it. If a scene really has grown,
// correcting its planned gap lets it be learned again. A gap is negative if its cues fired out of
// turn, and a stop can lie between those too.
pub fn is_hold(length: Duration, planned: Duration, normal: Normal?) -> Bool {
  expected = max(planned, normal?.typical else planned)
  length.abs() > expected + max(min_hold, expected / 4)
}
