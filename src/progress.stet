// How far a show has got, and which cues are still to come.
import ./alignment { Alignment, Match }
import ./forecast
import ./gaps { Normals }
import ./performance { Performance }
import ./routes
import ./sheet { Sheet }
import ./track

// `current` is none before the first cue, and `next` is none after the last.
pub data Position { current: Match?, next: Size?, finish: Moment }

pub fn position(sheet: Sheet, performance: Performance, normals: Normals, now: Moment) -> Position {
  // The show is only said to be at a cue that has really fired, and the next one is further on.
  claim if result.current is some(latest) {
    track.fits(sheet, performance, latest.firing, latest.place)
      and if result.next is some(place) { place > latest.place }
  }

  // It's only waiting if the track is empty, and only finished if its route goes no further.
  spec matched = alignment.align(sheet, performance)
  claim (result.current is none) == matched.anchors.is_empty()
  claim (result.next is none) == every place in routes.ahead(sheet, matched) {
    result.current is some(latest) and place <= latest.place
  }

  // While a cue is still to come, the finish isn't in the past.
  claim if result.next is not none { result.finish >= now }

  aligned = alignment.align(sheet, performance)
  latest = current(sheet, aligned)
  places = way_on(sheet, aligned, latest)
  since = latest.map(each => performance.firings[each.firing].at)
  finish = forecast.finish(sheet, normals, performance, places, since, now)
  Position { current: latest, next: places.get(Int(latest is not none)), finish }
}

// Returns the places that are still to come, each with the time at which it's expected.
pub fn cues_to_come(
  sheet: Sheet,
  performance: Performance,
  alignment: Alignment,
  normals: Normals,
  now: Moment,
) -> List<(Size, Moment)> {
  latest = current(sheet, alignment)
  places = way_on(sheet, alignment, latest)
  since = latest.map(each => performance.firings[each.firing].at)
  times = forecast.schedule(sheet, normals, performance, places, since, now)
  List.filled_by(times.size, index => (places[index + Int(latest is not none)], times[index]))
}

// Returns the current place, if there is one, and those that are still to come.
fn way_on(sheet: Sheet, alignment: Alignment, latest: Match?) -> List<Size> {
  var places = routes.ahead(sheet, alignment)
  if latest is some(each) {
    places.retain(place => place > each.place)
    places.insert(0, each.place)
  }

  places
}

// Returns the latest cue of the show. That's the track's last anchor, unless the cues just after it
// have already fired, out of turn.
pub fn current(sheet: Sheet, alignment: Alignment) -> Match? {
  claim (result is none) == alignment.anchors.is_empty()
  claim if result is some(latest) {
    alignment.has_match(latest)
      or alignment.anchors.any(
        anchor => anchor.firing == latest.firing and anchor.place == latest.place
      )
  }

  anchor = try alignment.anchors.last()
  var latest = Match { firing: anchor.firing, pass: anchor.pass, place: anchor.place }
  for later in alignment.in_sheet_order() {
    if later.comes_right_after(latest, sheet) { latest = later }
  }

  latest
}
