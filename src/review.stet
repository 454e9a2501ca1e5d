// What went differently on one night.
import ./alignment { Alignment, Reason }
import ./gaps { Gap, Normals }
import ./normal { Normal }
import ./pace { Pace }
import ./performance { Performance }
import ./routes
import ./sheet { Sheet }
import ./track { Anchor }

// Cues that are usually this close are called together, and slip together.
const max_gap_within_call = 1s

// How many cues after a slip the show may get back in step. A call counts as one.
const max_cues_in_run = 4

// A cue that was out of step. It's `gap.to`, and `by` is negative if it was early.
pub data Slip { gap: Gap, by: Duration }

// In `at_pace`, each slow or quick scene's typical lengths are multiplied by its pace.
data Timings { usual: read Normals, at_pace: read Normals }

// Returns the cues that were out of step at the pace of each slow or quick scene, unless the usual
// length of a cue's own gap clears it.
pub fn slips(
  sheet: Sheet,
  performance: Performance,
  alignment: Alignment,
  normals: Normals,
  paces: [Pace],
) -> List<Slip> {
  spec paced = pace.applied(sheet, normals, paces)
  spec at_pace =
    slips_from(sheet, performance, alignment, Timings { usual: normals, at_pace: paced })

  // A pace never gets a cue listed that kept its usual distance from the cue before, and a slip is
  // measured from that distance.
  claim every slip in result {
    gaps.joins_matches(slip.gap, alignment)
      and gaps.is_timed_right(slip.gap, sheet, performance)
      and breaks_steady_gap(slip, normals)
  }

  // It lists just those that are out of step at that pace, and off the same way without it.
  claim if paces.is_empty() {
    result
      == slips_from(sheet, performance, alignment, Timings { usual: normals, at_pace: normals })
  } else {
    (every slip in result {
      any other in at_pace { other.gap == slip.gap and (other.by > 0s) == (slip.by > 0s) }
    })
      and every other in at_pace {
        if is_off_the_same_way(other, normals) { result.any(slip => slip.gap == other.gap) }
      }
  }

  if paces.is_empty() {
    return slips_from(sheet, performance, alignment, Timings { usual: normals, at_pace: normals })
  }

  applied = pace.applied(sheet, normals, paces)
  slips_from(sheet, performance, alignment, Timings { usual: normals, at_pace: applied })
    .filter_map(slip => slip.by_usual_length(normals))
}

// Measures a slip from its gap's usual length. Returns none unless it's off the same way by that.
fn Slip.by_usual_length(self, normals: Normals) -> Slip? {
  by = try normals.get(@gap.ends())?.deviation(@gap.length)
  if (by > 0s) == (@by > 0s) { Slip { gap: @gap, by } } else { none }
}

// Returns the cues that were out of step at tonight's pace. Cues that fire late by themselves also
// shorten the gap after them, so a cue that merely gets back in step isn't listed. Holds always go
// by the usual timings.
fn slips_from(
  sheet: Sheet,
  performance: Performance,
  alignment: Alignment,
  timings: Timings,
) -> List<Slip> {
  // A cue that keeps its usual distance from the one before is never listed, however far behind the
  // show is running. Nor is a cue whose gap isn't steady.
  claim every slip in result {
    gaps.joins_matches(slip.gap, alignment)
      and gaps.is_timed_right(slip.gap, sheet, performance)
      and breaks_steady_gap(slip, timings.at_pace)
  }

  // Every cue that's outside a steady gap's tolerance is listed, unless the gap was held, or the
  // cue only gets back in step after one that's listed.
  spec played = gaps.measure(sheet, performance, alignment)
  claim every index, gap in played {
    if is_out_of_step(gap, timings.at_pace) and not gap.is_hold(sheet, timings.usual) {
      is_accounted_for(played, index, result, sheet, timings)
    }
  }

  measured = gaps.measure(sheet, performance, alignment)
  var found = List<Slip>(), arrears = Arrears {}
  for index, gap in measured {
    invariant every run in arrears.runs { run.is_open(measured, index, found, sheet, timings) }
    invariant if arrears.latest is some(latest) { latest.is_open(measured, index, found, timings) }

    invariant every done in 0..index {
      if is_out_of_step(measured[done], timings.at_pace)
          and not measured[done].is_hold(sheet, timings.usual) {
        is_accounted_for(measured, done, found, sheet, timings)
      }
    }

    // No slip is made up for across a skip, a stop, a repeat or a gap that was never learned.
    if measured.get(index - 1)?.to != gap.from { arrears = Arrears {} }
    normal = timings.at_pace.get(gap.ends()) else {
      arrears = Arrears {}
      continue
    }

    is_hold = gap.is_hold(sheet, timings.usual)
    ended = arrears.carry_runs(gap, normal, is_hold)

    // These steps only make the proof quicker.
    prove every run in arrears.runs { run.is_open(measured, index + 1, found, sheet, timings) }
    prove if ended is some(run) and is_out_of_step(gap, timings.at_pace) {
      run.is_open(measured, index + 1, found, sheet, timings)
        and gets_back_in_step(measured, run.first, index, sheet, timings)
        and is_accounted_for(measured, index, found, sheet, timings)
    }

    if arrears.carry_latest(gap, normal, is_hold, timings.at_pace) is some(made_up) {
      // It looked like a stop, but the show lost no time.
      if made_up.is_hold { found.push(made_up.slip) }

      // This step only makes the proof quicker.
      prove gets_back_in_step(measured, made_up.index, index, sheet, timings)
        and is_accounted_for(measured, index, found, sheet, timings)
    } else if ended is none
        and normal.deviation(gap.length) is some(by)
        and normal.tolerance is some(tolerance) {
      arrears.latest = Latest { index, slip: Slip { gap, by }, is_hold }
      if not is_hold {
        found.push(Slip { gap, by })
        arrears.runs.push(Run { first: index, tolerance, error: by })
      }
    }
  }

  found
}

// ## Getting back in step

// The slips that a later cue may still make up for. There are two ways, and both are needed.
//
// A run adds up every error since a listed cue, so it finds a cue that's back on the beat after
// several slips, or a few cues later. But a hold breaks it, since that time may really be lost.
//
// The latest slip is set against the next cue's gap alone. So it finds a cue that was late enough
// to be held, when the next is on the beat. It also ignores the errors within a call in between.
data Arrears {
  runs: List<Run> = [],  // oldest first
  latest: Latest? = none,
}

// The gaps since a listed cue whose slip hasn't been made up for. `first` is the position of that
// cue's gap, which has this tolerance. `error` adds up theirs, and `cues` counts those after it.
data Run { first: Size, tolerance: Duration, error: Duration, cues: Int = 0 }

// The slip of the cue before, or of its call. `index` is the position of its gap.
data Latest { index: Size, slip: Slip, is_hold: Bool }

// Takes the runs through one more gap. Returns the oldest that it ends by being back in step.
fn Arrears.carry_runs(edit self, gap: Gap, normal: Normal, is_hold: Bool) -> Run? {
  if is_hold { @runs.clear() }
  @runs = @runs.filter_map(run => run.extended(gap, normal))
  position = try @runs.find_where(run => run.is_back_in_step(gap, normal))

  // A run that ends takes those inside it along, so that no slip is made up for twice.
  @runs.split_off(position).first()
}

// Takes the latest slip through one more gap, which it only outlasts within a call. Returns it if
// the gap makes up for it, which also ends its run.
fn Arrears.carry_latest(
  edit self,
  gap: Gap,
  normal: Normal,
  is_hold: Bool,
  normals: Normals,
) -> Latest? {
  if normal.deviation(gap.length) is none {
    if is_hold or normal.typical > max_gap_within_call { @latest = none }
    return none
  }

  latest = try @latest.take()
  if not makes_up_for(latest.slip, gap, normals) { return none }
  @runs.retain(run => run.first != latest.index)
  latest
}

// Returns none if the run can't go on through this gap.
fn Run.extended(self, gap: Gap, normal: Normal) -> Run? {
  if normal.tolerance is none and normal.typical > max_gap_within_call { return none }
  cues = @cues + Int(normal.typical.abs() > max_gap_within_call)
  if cues > max_cues_in_run { return none }
  Run { ..self, error: @error + (gap.length - normal.typical), cues }
}

// `gap` is the run's last. One that kept its usual length doesn't end a run just by having a
// tolerance that's wider than the slip.
fn Run.is_back_in_step(self, gap: Gap, normal: Normal) -> Bool {
  @error.abs() <= @tolerance
    or (normal.deviation(gap.length) is not none
      and normal.tolerance is some(own)
      and @error.abs() <= own)
}

// Whether the slip and the later gap cancel out, as near as either can be told.
fn makes_up_for(slip: Slip, later: Gap, normals: Normals) -> Bool {
  (some(first), some(second)) =
    (normals.get(slip.gap.ends()), normals.get(later.ends())) else return false
  second.deviation(later.length + slip.by) is none
    or first.deviation(slip.gap.length + later.length - second.typical) is none
}

// ## The night's other findings

// Returns each firing that has no place, with the reason.
pub fn unmatched(alignment: Alignment) -> List<(Size, Reason)> {
  claim every firing, verdict in alignment.verdicts {
    if verdict is :unmatched(reason) { result.has((firing, reason)) }
  }

  claim result.size == alignment.verdicts.count(verdict => verdict is :unmatched(_))

  var found = List<(Size, Reason)>()
  for firing, verdict in alignment.verdicts {
    if verdict is :unmatched(reason) { found.push((firing, reason)) }
  }

  found
}

// Returns the anchors on each side of every jump back.
pub fn repeats(alignment: Alignment) -> List<(Anchor, Anchor)> {
  anchors = alignment.anchors
  var found = List<(Anchor, Anchor)>()
  for index in 1..anchors.size {
    if anchors[index].pass != anchors[index - 1].pass {
      found.push((anchors[index - 1], anchors[index]))
    }
  }

  found
}

// Returns the runs of places that the show has gone past, and never fired on any pass.
pub fn skips(sheet: Sheet, alignment: Alignment) -> List<List<Size>> {
  fired = alignment.in_sheet_order().map(each => each.place)
  furthest = fired.max() else return []
  was_fired = Set.of(fired)
  passed = routes.whole(sheet, alignment).filter(place => place < furthest)
  var runs = List<List<Size>>()
  for run in passed.split_where(place => was_fired.has(place)) {
    if not run.is_empty() { runs.push(copy run) }
  }

  runs
}

// ## The terms that the claims use

spec fn breaks_steady_gap(slip: Slip, normals: Normals) -> Bool {
  normal = normals.get((slip.gap.from.place, slip.gap.to.place)) else return false
  tolerance = normal.tolerance else return false
  slip.by == slip.gap.length - normal.typical and (slip.by > tolerance or slip.by < -tolerance)
}

spec fn is_out_of_step(gap: Gap, normals: Normals) -> Bool {
  normal = normals.get((gap.from.place, gap.to.place)) else return false
  tolerance = normal.tolerance else return false
  by = gap.length - normal.typical
  by > tolerance or by < -tolerance
}

// The two gaps' errors add up to no more than the tolerance of one of them. Each sum is in the
// code's order, since a Duration saturates.
spec fn cancel_out(first: Gap, second: Gap, normals: Normals) -> Bool {
  one = normals.get((first.from.place, first.to.place)) else return false
  other = normals.get((second.from.place, second.to.place)) else return false
  (one.tolerance is some(limit)
      and (first.length + second.length - other.typical - one.typical).abs() <= limit)
    or (other.tolerance is some(limit)
      and (second.length + (first.length - one.typical) - other.typical).abs() <= limit)
}

// The gaps from `first` run on to `last` with no break, and those in between are usually a second
// or less.
spec fn carries_slip(measured: [Gap], first: Int, last: Int, normals: Normals) -> Bool {
  0 <= first < last <= measured.size and every index in first + 1..last {
    measured[index - 1].to == measured[index].from
      and normals.get(measured[index].ends()) is some(normal)
      and normal.typical <= 1s
  }
}

// Adds up the errors and the cues of the gaps from `first` to `last`, if they make a run. Each is
// steady or usually a second or less, none is held, and nothing comes between them.
spec fn run_over(
  measured: [Gap],
  first: Int,
  last: Int,
  sheet: Sheet,
  timings: Timings,
) -> (Duration, Int)? {
  if not 0 <= first <= last < measured.size { return none }
  gap = measured[last]
  normal = try timings.at_pace.get(gap.ends())
  if gap.to.place >= sheet.places.size or gap.is_hold(sheet, timings.usual) { return none }
  if normal.tolerance is none and normal.typical > 1s { return none }
  if first == last { return (gap.length - normal.typical, 0) }
  if measured[last - 1].to != gap.from { return none }
  (error, cues) = try run_over(measured, first, last - 1, sheet, timings)
  (error + (gap.length - normal.typical), if normal.typical.abs() > 1s { cues + 1 } else { cues })
}

spec fn tolerates(gap: Gap, error: Duration, normals: Normals) -> Bool {
  normals.get(gap.ends())?.tolerance is some(limit) and error.abs() <= limit
}

// The cue at `last` makes up for the one just before it, or for a run of up to four.
spec fn gets_back_in_step(
  measured: [Gap],
  first: Int,
  last: Int,
  sheet: Sheet,
  timings: Timings,
) -> Bool {
  0 <= first < last < measured.size
    and ((carries_slip(measured, first, last, timings.at_pace)
        and measured[last - 1].to == measured[last].from
        and cancel_out(measured[first], measured[last], timings.at_pace))
      or (run_over(measured, first, last, sheet, timings) is some((error, cues))
        and cues <= 4
        and (tolerates(measured[first], error, timings.at_pace)
          or tolerates(measured[last], error, timings.at_pace))))
}

spec fn is_accounted_for(
  measured: [Gap],
  index: Int,
  listed: [Slip],
  sheet: Sheet,
  timings: Timings,
) -> Bool {
  gap = measured.get(index) else return false
  listed.any(slip => slip.gap == gap) or any first in 0..index {
    listed.any(slip => slip.gap == measured[first])
      and gets_back_in_step(measured, first, index, sheet, timings)
  }
}

// The slip's own gap is also outside its tolerance at the usual length, and on the same side.
spec fn is_off_the_same_way(slip: Slip, normals: Normals) -> Bool {
  normal = normals.get((slip.gap.from.place, slip.gap.to.place)) else return false
  is_out_of_step(slip.gap, normals) and (slip.gap.length > normal.typical) == (slip.by > 0s)
}

// The run began at a listed cue, and has been through each gap before `next`.
spec fn Run.is_open(
  self,
  measured: [Gap],
  next: Int,
  listed: [Slip],
  sheet: Sheet,
  timings: Timings,
) -> Bool {
  @first < next <= measured.size
    and listed.any(slip => slip.gap == measured[@first])
    and timings.at_pace.get(measured[@first].ends())?.tolerance == @tolerance
    and run_over(measured, @first, next - 1, sheet, timings) is some((error, cues))
    and error == @error
    and cues == @cues
}

// The slip is listed or held, and only its own call comes between it and the gap at `next`.
spec fn Latest.is_open(self, measured: [Gap], next: Int, listed: [Slip], timings: Timings) -> Bool {
  carries_slip(measured, @index, next, timings.at_pace)
    and (@is_hold or listed.has(@slip))
    and @slip.gap == measured[@index]
    and breaks_steady_gap(@slip, timings.at_pace)
}
