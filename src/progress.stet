// How far a show has got, and which cues are still to come.
import ./alignment { Alignment, Match }
import ./forecast
import ./gaps { Normals }
import ./performance { Performance }
import ./routes
import ./sheet { Sheet }
import ./track

// `current` is none before the first cue, and `next` is none after the last.
pub data Position { current: Match?, next: Size?, finish: Moment }

pub fn position(sheet: Sheet, performance: Performance, normals: Normals, now: Moment) -> Position {
  // The show is only said to be at a cue that has really fired, and the next one is further on.
  claim if result.current is some(latest) {
    track.fits(sheet, performance, latest.firing, latest.place)
      and if result.next is some(place) { place > latest.place }
  }

  // It's only waiting if the track is empty, and only finished if its route goes no further.
  spec matched = alignment.align(sheet, performance)
  claim (result.current is none) == matched.anchors.is_empty()
  claim (result.next is none) == every place in routes.ahead(sheet, matched) {
    result.current is some(latest) and place <= latest.place
  }

  // While a cue is still to come, the finish isn't in the past.
  claim if result.next is not none { result.finish >= now }

  outlook = Outlook(sheet, performance, alignment.align(sheet, performance))
  finish = forecast.finish(sheet, normals, performance, outlook.places, outlook.since, now)
  Position { current: outlook.current, next: outlook.to_come().first(), finish }
}

// Returns the places that are still to come, each with the time at which it's expected.
pub fn cues_to_come(
  sheet: Sheet,
  performance: Performance,
  alignment: Alignment,
  normals: Normals,
  now: Moment,
) -> List<(Size, Moment)> {
  outlook = Outlook(sheet, performance, alignment)
  times = forecast.schedule(sheet, normals, performance, outlook.places, outlook.since, now)
  List.filled_by(times.size, index => (outlook.to_come()[index], times[index]))
}

// What a forecast starts from. `since` is when the current cue fired. `places` has that cue's
// place, if the show has begun, and then those that are still to come.
data Outlook { current: Match?, since: Moment?, places: List<Size> }

fn Outlook.new(sheet: Sheet, performance: Performance, alignment: Alignment) -> Outlook {
  var places = routes.ahead(sheet, alignment)
  latest = current(sheet, alignment) else return Outlook { current: none, since: none, places }
  places.retain(place => place > latest.place)
  places.insert(0, latest.place)
  Outlook { current: latest, since: performance.firings[latest.firing].at, places }
}

fn Outlook.to_come(self) -> [Size] { @places[Int(@current is not none)..] }

// Returns the latest cue of the show. That's the track's last anchor, unless the cues just after it
// have already fired, out of turn.
pub fn current(sheet: Sheet, alignment: Alignment) -> Match? {
  claim (result is none) == alignment.anchors.is_empty()
  claim if result is some(latest) {
    alignment.has_match(latest)
      or alignment.anchors.any(
        anchor => anchor.firing == latest.firing and anchor.place == latest.place
      )
  }

  anchor = try alignment.anchors.last()
  var latest = Match { firing: anchor.firing, pass: anchor.pass, place: anchor.place }
  for later in alignment.in_sheet_order() {
    if later.comes_right_after(latest, sheet) { latest = later }
  }

  latest
}
