// Times a performance by the gaps between neighboring cues, and never by the time since the top of
// the show. So a slow scene lengthens its own gaps and no others.
import ./alignment { Alignment, Match }
import ./normal { Normal }
import ./performance { Performance }
import ./sheet { Sheet }

// The places at the two ends of a gap.
pub type Ends = (Size, Size)

pub type Normals = Map<Ends, Normal>

// The length is negative if the two cues fired out of turn.
pub data Gap { from: Match, to: Match, length: Duration }

pub fn Gap.ends(self) -> Ends { (@from.place, @to.place) }

pub fn Gap.is_hold(self, sheet: Sheet, normals: Normals) -> Bool {
  normal.is_hold(@length, sheet.places[@to.place].planned, normals.get(@ends()))
}

// Returns the gaps that the show played without a stop, pass by pass in the sheet's order. One with
// a stop in it is left out whole, since a stop's times are never exact enough to subtract.
pub fn measure(sheet: Sheet, performance: Performance, alignment: Alignment) -> List<Gap> {
  matches = alignment.in_sheet_order()
  var gaps = List<Gap>()
  for index in 1..matches.size {
    from = matches[index - 1]
    to = matches[index]
    start = performance.firings[from.firing].at
    end = performance.firings[to.firing].at
    was_stopped = performance.was_stopped_between(min(start, end), max(start, end))
    if to.comes_right_after(from, sheet) and not was_stopped {
      gaps.push(Gap { from, to, length: end - start })
    }
  }

  gaps
}

// Returns the gaps that later nights should learn from.
pub fn lessons(sheet: Sheet, performance: Performance, normals: Normals) -> List<Gap> {
  measure(sheet, performance, alignment.align(sheet, performance))
    .filter(gap => not gap.is_hold(sheet, normals))
}
