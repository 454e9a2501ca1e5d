// What went differently on one night.
import ./alignment { Alignment, Reason }
import ./gaps { Gap, Normals }
import ./performance { Performance }
import ./progress
import ./sheet { Sheet }
import ./track { Anchor }

// Cues that are usually this close are called together, and slip together.
const max_gap_within_call = 1s

// A cue that was out of step. It's `gap.to`, and `by` is negative if it was early.
pub data Slip { gap: Gap, by: Duration }

spec fn breaks_steady_gap(slip: Slip, normals: Normals) -> Bool {
  normal = normals.get((slip.gap.from.place, slip.gap.to.place)) else return false
  tolerance = normal.tolerance else return false
  slip.by == slip.gap.length - normal.typical and (slip.by > tolerance or slip.by < -tolerance)
}

// Returns the cues that were out of step. A cue that fires late by itself also shortens the gap
// after it, so a cue that merely gets back in step isn't listed.
pub fn slips(
  sheet: Sheet,
  performance: Performance,
  alignment: Alignment,
  normals: Normals,
) -> List<Slip> {
  // A cue that keeps its usual distance from the one before is never listed, however far behind the
  // show is running. Nor is a cue whose gap isn't steady.
  claim every slip in result {
    gaps.joins_matches(slip.gap, alignment)
      and gaps.is_timed_right(slip.gap, sheet, performance)
      and breaks_steady_gap(slip, normals)
  }

  measured = gaps.measure(sheet, performance, alignment)
  var found = List<Slip>()
  var carried: Slip? = none  // the slip that the previous cue was part of
  for index, gap in measured {
    earlier = if index > 0 and measured[index - 1].to == gap.from { carried } else { none }
    carried = none
    normal = normals.get(gap.ends()) else continue
    if gap.is_hold(sheet, normals) { continue }

    if normal.deviation(gap.length) is some(by) {
      if earlier is some(slip) and makes_up_for(slip, gap, normals) { continue }
      found.push(Slip { gap, by })
      carried = Slip { gap, by }
    } else if normal.typical <= max_gap_within_call {
      carried = earlier
    }
  }

  found
}

// Whether the slip and the later gap cancel out, as near as either can be told.
fn makes_up_for(slip: Slip, later: Gap, normals: Normals) -> Bool {
  (some(first), some(second)) =
    (normals.get(slip.gap.ends()), normals.get(later.ends())) else return false
  second.deviation(later.length + slip.by) is none
    or first.deviation(slip.gap.length + later.length - second.typical) is none
}

// Returns each firing that has no place, with the reason.
pub fn unmatched(alignment: Alignment) -> List<(Size, Reason)> {
  claim every firing, verdict in alignment.verdicts {
    if verdict is :unmatched(reason) { result.has((firing, reason)) }
  }

  claim result.size == alignment.verdicts.count(verdict => verdict is :unmatched(_))

  var found = List<(Size, Reason)>()
  for firing, verdict in alignment.verdicts {
    if verdict is :unmatched(reason) { found.push((firing, reason)) }
  }

  found
}

// Returns the anchors on each side of every jump back.
pub fn repeats(alignment: Alignment) -> List<(Anchor, Anchor)> {
  anchors = alignment.anchors
  var found = List<(Anchor, Anchor)>()
  for index in 1..anchors.size {
    if anchors[index].pass != anchors[index - 1].pass {
      found.push((anchors[index - 1], anchors[index]))
    }
  }

  found
}

// Returns the runs of places that the show has gone past, and never fired on any pass.
pub fn skips(sheet: Sheet, alignment: Alignment) -> List<List<Size>> {
  fired = alignment.in_sheet_order().map(each => each.place)
  furthest = fired.max() else return []
  was_fired = Set.of(fired)
  passed = progress.route(sheet, alignment).filter(place => place < furthest)
  var runs = List<List<Size>>()
  for run in passed.split_where(place => was_fired.has(place)) {
    if not run.is_empty() { runs.push(copy run) }
  }

  runs
}
