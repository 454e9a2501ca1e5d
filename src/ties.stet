// Orders the firings that have the same time, as from a desk that reports whole seconds. Their
// reports don't say which came first, so they're taken to have come in the sheet's order.
import ./alignment
import ./performance { Firing }
import ./sheet { Cue, Sheet }

// Returns a rank for each firing that's tied with another, by its time and its cue.
pub fn ranks(sheet: Sheet, firings: [Firing]) -> Map<(Moment, Cue), Size> {
  places_by_cue = alignment.index_by_cue(sheet)
  var found = Map<(Moment, Cue), Size>()
  for at, tied in firings.filter(each => places_by_cue.has(each.cue)).group_by(each => each.at) {
    if tied.size < 2 { continue }
    for index, place in closest_together(sheet, tied.map(each => places_by_cue[each.cue])) {
      found[(at, tied[index].cue)] = place
    }
  }

  found
}

// Picks one place for each cue, around the place of the least used cue that has the rest nearest.
fn closest_together(sheet: Sheet, uses: [List<Size>]) -> List<Size> {
  rarest = uses.min_by(places => places.size) else panic("there are no cues")
  center = rarest.min_by(place => {
    uses.sum(places => apart(sheet, nearest(sheet, places, place), place))
  }) else panic("a cue has no place")

  uses.map(places => nearest(sheet, places, center))
}

fn nearest(sheet: Sheet, sorted_places: [Size], center: Size) -> Size {
  next = sorted_places.partition_point(place => place < center)
  sorted_places[max(next - 1, 0)..].first_items(2).min_by(place => apart(sheet, place, center))
    else panic("a cue has no place")
}

// The planned milliseconds between two places. Each step counts for one more, to settle a call.
fn apart(sheet: Sheet, one: Size, other: Size) -> Int {
  distance = sheet.places[min(one, other)].distance_to(sheet.places[max(one, other)])
  distance.time.ms().abs() + distance.steps.abs()
}
