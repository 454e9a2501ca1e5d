// When the show is likely to finish.
import ./gaps { Normals }
import ./performance { Performance }
import ./sheet { Sheet }

// Returns the usual length of each gap along these places, or its plan if it has never been played.
fn expected_gaps(sheet: Sheet, normals: Normals, places: [Size]) -> List<Duration> {
  var lengths = List<Duration>()
  for index in 1..places.size {
    normal = normals.get((places[index - 1], places[index]))
    lengths.push(normal?.typical else sheet.places[places[index]].planned)
  }

  lengths
}

fn total(lengths: [Duration]) -> Duration {
  var sum = 0s
  for length in lengths { sum += length }
  sum
}

// `places` runs from the current cue to the last, and `since` is when the current one fired. Before
// the show, they're the whole route and none. A show that's waiting or stopped is taken to go on
// now.
pub fn finish(
  sheet: Sheet,
  normals: Normals,
  performance: Performance,
  places: [Size],
  since: Moment?,
  now: Moment,
) -> Moment {
  // A show with cues still to come is never said to be over.
  claim if since is none or places.size > 1 { result >= now }

  lengths = expected_gaps(sheet, normals, places)
  fired = since else return now + max(total(lengths), 0s)
  next_gap = lengths.first() else return fired

  // An overdue cue holds up all that follows it.
  next_due = max(fired + performance.time_lost(fired, now) + next_gap, now)
  next_due + max(total(lengths[1..]), 0s)
}
