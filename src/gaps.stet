// Times a performance by the gaps between neighboring cues, and never by the time since the top of
// the show. So a slow scene lengthens its own gaps and no others.
import ./alignment { Alignment, Match }
import ./normal { Normal }
import ./performance { Performance }
import ./sheet { Sheet }

// The places at the two ends of a gap.
pub type Ends = (Size, Size)

pub type Normals = Map<Ends, Normal>

// The length is negative if the two cues fired out of turn. `in_order` is what it would have been
// if the desks on each GO had fired in the sheet's order.
pub data Gap { from: Match, to: Match, length: Duration, in_order: Duration }

pub fn Gap.ends(self) -> Ends { (@from.place, @to.place) }

pub fn Gap.is_hold(self, sheet: Sheet, normals: Normals) -> Bool {
  // A gap that's no more than a minute over its plan, or over its typical length, is never held.
  claim if result {
    @in_order.abs() > sheet.places[@to.place].planned + 1m
      and if normals.get((@from.place, @to.place)) is some(usual) {
        @in_order.abs() > usual.typical + 1m
      }
  }

  normal.is_hold(@in_order, sheet.places[@to.place].planned, normals.get(@ends()))
}

// The gap is the time between the firings of two neighboring places, and nothing else.
pub spec fn is_timed_right(gap: Gap, sheet: Sheet, performance: Performance) -> Bool {
  firings = performance.firings
  gap.from.firing < firings.size
    and gap.to.firing < firings.size
    and gap.length == firings[gap.to.firing].at - firings[gap.from.firing].at
    and gap.to.place < sheet.places.size
    and sheet.places[gap.to.place].follows.has(gap.from.place)
}

// Both firings really were matched at the gap's places, on one pass.
pub spec fn joins_matches(gap: Gap, alignment: Alignment) -> Bool {
  alignment.has_match(gap.from) and alignment.has_match(gap.to) and gap.from.pass == gap.to.pass
}

// Each stop is wholly before both of the gap's firings, or wholly after both.
spec fn has_no_lost_time(gap: Gap, performance: Performance) -> Bool {
  firings = performance.firings
  if gap.from.firing >= firings.size or gap.to.firing >= firings.size { return false }
  performance.lost_no_time(firings[gap.from.firing].at, firings[gap.to.firing].at)
}

// The show ran from one match to the next with no stop, between their own firings or between those
// whose turns they took.
spec fn was_played(
  from: Match,
  to: Match,
  sheet: Sheet,
  performance: Performance,
  alignment: Alignment,
) -> Bool {
  alignment.are_neighbors(sheet, from, to)
    and ran_between(performance, from.firing, to.firing)
    and alignment.turns.get(from.firing) is some(first)
    and alignment.turns.get(to.firing) is some(last)
    and ran_between(performance, first, last)
}

spec fn ran_between(performance: Performance, first: Int, last: Int) -> Bool {
  performance.firings.get(first) is some(one)
    and performance.firings.get(last) is some(other)
    and performance.lost_no_time(one.at, other.at)
}

// Returns the gaps that the show played without a stop, pass by pass in the sheet's order. One with
// a stop in it is left out whole, since a stop's times are never exact enough to subtract.
pub fn measure(sheet: Sheet, performance: Performance, alignment: Alignment) -> List<Gap> {
  claim every gap in result {
    is_timed_right(gap, sheet, performance) and has_no_lost_time(gap, performance)
  }

  claim every gap in result { joins_matches(gap, alignment) }

  // What decides a hold is the time between the two turns.
  claim every gap in result {
    first = performance.firings[alignment.turns[gap.from.firing]]
    last = performance.firings[alignment.turns[gap.to.firing]]
    gap.in_order == last.at - first.at
  }

  // No gap that was played is left out.
  claim every from: Match {
    every to: Match {
      if was_played(from, to, sheet, performance, alignment) {
        any gap in result { gap.from == from and gap.to == to }
      }
    }
  }

  matches = alignment.in_sheet_order()
  var gaps = List<Gap>()
  for index in 1..matches.size {
    invariant every done in 1..index {
      if was_played(matches[done - 1], matches[done], sheet, performance, alignment) {
        any gap in gaps { gap.from == matches[done - 1] and gap.to == matches[done] }
      }
    }

    from = matches[index - 1]
    to = matches[index]
    turns = (alignment.turns[from.firing], alignment.turns[to.firing])
    if to.comes_right_after(from, sheet)
        and not has_stop(performance, (from.firing, to.firing), turns) {
      length = performance.firings[to.firing].at - performance.firings[from.firing].at
      in_order = performance.firings[turns.1].at - performance.firings[turns.0].at
      gaps.push(Gap { from, to, length, in_order })
    }
  }

  gaps
}

// Whether a gap has a stop in it, between its own two firings or between those whose turns they
// took.
pub fn has_stop(performance: Performance, firings: (Size, Size), turns: (Size, Size)) -> Bool {
  stopped_between(performance, firings)
    or (turns != firings and stopped_between(performance, turns))
}

fn stopped_between(performance: Performance, firings: (Size, Size)) -> Bool {
  (one, other) = (performance.firings[firings.0].at, performance.firings[firings.1].at)
  performance.was_stopped_between(min(one, other), max(one, other))
}

// Returns the gaps that later nights should learn from.
pub fn lessons(sheet: Sheet, performance: Performance, normals: Normals) -> List<Gap> {
  // A stopped show's lost time never enters the normal timings.
  claim every gap in result {
    is_timed_right(gap, sheet, performance) and has_no_lost_time(gap, performance)
  }

  // Every gap that was played is offered, unless it was held.
  claim every gap in measure(sheet, performance, alignment.align(sheet, performance)) {
    result.has(gap) == not gap.is_hold(sheet, normals)
  }

  measure(sheet, performance, alignment.align(sheet, performance))
    .filter(gap => not gap.is_hold(sheet, normals))
}
