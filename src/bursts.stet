// Finds where a quick run of firings fits the sheet just as it fired.
//
// A burst is some firings with no pause of more than a second. It may hold several GOs, and if they
// share cues it can be divided wrongly. So the order that it fired in gets a hearing too.
import ./performance { Performance }
import ./sheet { Sheet }
import ./track { Candidate, candidates_fit }

const max_pause = 1s

// A gap fits its plan if it's this close. The track can't tell any closer.
const max_misfit = 1s

fn time_between(performance: Performance, first: Candidate, last: Candidate) -> Duration {
  performance.firings[last.firing].at - performance.firings[first.firing].at
}

pub fn length(performance: Performance, burst: [Candidate]) -> Duration {
  time_between(performance, burst[0], burst[burst.size - 1])
}

// Returns the position at which each burst begins, and the one that it stops short of.
pub fn find(performance: Performance, candidates: [Candidate]) -> List<(Size, Size)> {
  var found = List<(Size, Size)>(), start: Size = 0
  for index, candidate in candidates {
    next = candidates.get(index + 1)
    if next is some(later) and time_between(performance, candidate, later) <= max_pause { continue }
    found.push((start, index + 1))
    start = index + 1
  }

  found
}

// Returns a reading of each firing at its own turn. It has the places at which the whole burst goes
// straight through the sheet at about the planned gaps, so it has none if there's no such passage.
pub fn as_fired(sheet: Sheet, performance: Performance, burst: [Candidate]) -> List<Candidate> {
  proved require candidates_fit(sheet, performance, burst)

  claim candidates_fit(sheet, performance, result)

  var readings = burst.map(each => Candidate { ..each, turn: each.firing, is_as_fired: true })

  // Keeps the places that the firings before lead up to, and then those that the rest go on from.
  for index in 1..readings.size {
    before = Set.of(readings[index - 1].places)
    elapsed = time_between(performance, burst[index - 1], burst[index])
    readings[index].places.retain(place => {
      sheet.places[place].follows.any(other => before.has(other))
        and (elapsed - sheet.places[place].planned).abs() <= max_misfit
    })
  }

  for index in reverse 1..readings.size {
    before = Set.of(readings[index].places.flat_map(place => sheet.places[place].follows))
    readings[index - 1].places.retain(place => before.has(place))
  }

  readings
}
