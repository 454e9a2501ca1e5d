// When the rest of the show's cues are likely to fire.
import ./gaps { Normals }
import ./performance { Performance }
import ./sheet { Sheet }

// Returns the usual length of each gap along these places, or its plan if it has never been played.
pub fn expected_gaps(sheet: Sheet, normals: Normals, places: [Size]) -> List<Duration> {
  var lengths = List<Duration>()
  for index in 1..places.size {
    normal = normals.get((places[index - 1], places[index]))
    lengths.push(normal?.typical else sheet.places[places[index]].planned)
  }

  lengths
}

// Returns when each cue that's still to come is expected.
//
// `places` runs from the current cue to the last, and `since` is when the current one fired. Before
// the show, they're the whole route and none. A show that's waiting or stopped is taken to go on
// now.
pub fn schedule(
  sheet: Sheet,
  normals: Normals,
  performance: Performance,
  places: [Size],
  since: Moment?,
  now: Moment,
) -> List<Moment> {
  claim result.size == max(places.size - Int(since is not none), 0)
  claim every time in result { time >= now }

  if places.is_empty() { return [] }
  lengths = expected_gaps(sheet, normals, places)
  fired = since else return times_from(now, lengths)
  next_gap = lengths.first() else return []

  // An overdue cue holds up all that follows it.
  times_from(max(fired + performance.time_lost(fired, now) + next_gap, now), lengths[1..])
}

// Returns `start`, and then the end of each gap. A gap may be negative, but no cue is due sooner.
fn times_from(start: Moment, lengths: [Duration]) -> List<Moment> {
  var times: List<Moment> = [start], total = 0s
  for length in lengths {
    total += length
    times.push(start + max(total, 0s))
  }

  times
}

// Returns when the last cue is expected, or when it fired.
pub fn finish(
  sheet: Sheet,
  normals: Normals,
  performance: Performance,
  places: [Size],
  since: Moment?,
  now: Moment,
) -> Moment {
  // A show with cues still to come is never said to be over.
  claim if since is none or places.size > 1 { result >= now }

  schedule(sheet, normals, performance, places, since, now).last() else since else now
}
