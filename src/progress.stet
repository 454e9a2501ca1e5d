// How far a show has got, and which way it's taking through the sheet's choices.
import ./alignment { Alignment, Match }
import ./choice { Passage }
import ./forecast
import ./gaps { Normals }
import ./performance { Performance }
import ./sheet { Sheet, Word }
import ./track

// `current` is none before the first cue, and `next` is none after the last.
pub data Position { current: Match?, next: Size?, finish: Moment }

pub fn position(sheet: Sheet, performance: Performance, normals: Normals, now: Moment) -> Position {
  // The show is only said to be at a cue that has really fired, and the next one is further on.
  claim if result.current is some(latest) {
    track.fits(sheet, performance, latest.firing, latest.place)
      and if result.next is some(place) { place > latest.place }
  }

  // It's only waiting if the track is empty, and only finished if its route goes no further.
  spec matched = alignment.align(sheet, performance)
  claim (result.current is none) == matched.anchors.is_empty()
  claim (result.next is none) == every place in route_ahead(sheet, matched) {
    result.current is some(latest) and place <= latest.place
  }

  // While a cue is still to come, the finish isn't in the past.
  claim if result.next is not none { result.finish >= now }

  aligned = alignment.align(sheet, performance)
  latest = current(sheet, aligned)
  places = way_on(sheet, aligned, latest)
  since = latest.map(each => performance.firings[each.firing].at)
  finish = forecast.finish(sheet, normals, performance, places, since, now)
  Position { current: latest, next: places.get(Int(latest is not none)), finish }
}

// Returns the places that are still to come, each with the time at which it's expected.
pub fn cues_to_come(
  sheet: Sheet,
  performance: Performance,
  alignment: Alignment,
  normals: Normals,
  now: Moment,
) -> List<(Size, Moment)> {
  latest = current(sheet, alignment)
  places = way_on(sheet, alignment, latest)
  since = latest.map(each => performance.firings[each.firing].at)
  times = forecast.schedule(sheet, normals, performance, places, since, now)
  List.filled_by(times.size, index => (places[index + Int(latest is not none)], times[index]))
}

// Returns the current place, if there is one, and those that are still to come.
fn way_on(sheet: Sheet, alignment: Alignment, latest: Match?) -> List<Size> {
  var places = route_ahead(sheet, alignment)
  if latest is some(each) {
    places.retain(place => place > each.place)
    places.insert(0, each.place)
  }

  places
}

// Returns the latest cue of the show. That's the track's last anchor, unless the cues just after it
// have already fired, out of turn.
pub fn current(sheet: Sheet, alignment: Alignment) -> Match? {
  claim (result is none) == alignment.anchors.is_empty()
  claim if result is some(latest) {
    alignment.has_match(latest)
      or alignment.anchors.any(
        anchor => anchor.firing == latest.firing and anchor.place == latest.place
      )
  }

  anchor = try alignment.anchors.last()
  var latest = Match { firing: anchor.firing, pass: anchor.pass, place: anchor.place }
  for later in alignment.in_sheet_order() {
    if later.comes_right_after(latest, sheet) { latest = later }
  }

  latest
}

// Returns the version that was played in each choice, where that's known.
pub fn played_versions(sheet: Sheet, alignment: Alignment) -> List<Word?> {
  var played: List<Word?> = List.filled(sheet.choices.size, none)
  matches = alignment.in_sheet_order()
  for index, latest in matches {
    before: Match? = if index > 0 { matches[index - 1] } else { none }
    is_next = match before {
      some(other) => latest.comes_right_after(other, sheet)
      none => sheet.places[latest.place].can_open_show()
    }

    if is_next {
      for choice in choices_between(sheet, before?.place, latest.place) {
        pick = alignment.picks.get(Passage { pass: latest.pass, choice })
        played[choice] = version_without_cues(sheet, choice, pick?.version)
      }
    }

    if sheet.places[latest.place].branch is some(branch) { played[branch.choice] = branch.version }
  }

  played
}

// Returns the choices that lie wholly between two places. With no first, that's from the top.
fn choices_between(sheet: Sheet, first: Size?, last: Size) -> List<Size> {
  var choices = sheet.places[(first else 0)..last].filter_map(place => place.branch?.choice)
  choices.dedup()
  choices.filter(choice => {
    choice != sheet.places[last].branch?.choice
      and not (first is some(place) and sheet.places[place].branch?.choice == choice)
  })
}

// If there are several, it's that of an understudy who's on.
fn version_without_cues(sheet: Sheet, choice: Size, understudy: Word?) -> Word? {
  with_cues =
    sheet.places.filter_map(place => place.branch).filter(branch => branch.choice == choice)
  if understudy is some(name) and not with_cues.any(branch => branch.version == name) {
    return name
  }

  sheet.choices[choice].first_where(
    version => not with_cues.any(branch => branch.version == version)
  )
}

// Returns the versions that were played at the latest known choice to offer them, in the sheet's
// order. A choice says nothing about a name that it doesn't have.
fn cast_of(sheet: Sheet, played: [Word?]) -> List<Word> {
  var cast = List<Word>()
  for choice, names in sheet.choices {
    version = played[choice] else continue
    cast.retain(name => not names.has(name))
    cast.push(version)
  }

  cast
}

// An understudy is usually on for the whole night, so a choice that's unknown takes one of its
// other versions if that's in the cast. Failing that, it takes its usual version, whose name other
// roles may share.
fn likely_versions(sheet: Sheet, played: [Word?]) -> List<Word> {
  cast = cast_of(sheet, played)
  var versions = List<Word>()
  for choice, names in sheet.choices {
    versions.push(played[choice] else cast.last_where(name => names[1..].has(name)) else names[0])
  }

  versions
}

// Returns tonight's places, from the top of the show to its end. A choice where nothing fired goes
// to the understudy who was on at the time.
pub fn route(sheet: Sheet, alignment: Alignment) -> List<Size> {
  played = played_versions(sheet, alignment)
  var versions = likely_versions(sheet, played)

  // The last pick stands, but one that a cue gave reason for outranks an understudy's.
  picks = alignment.picks.entry_list().sorted_by(entry => not entry.value.is_understudy_on)
  for entry in picks {
    if played[entry.key.choice] is none { versions[entry.key.choice] = entry.value.version }
  }

  places_in(sheet, versions)
}

// Returns the places of the pass that the show is on. An understudy who's on now takes the choices
// that are still to come, however an earlier pass played them.
fn route_ahead(sheet: Sheet, alignment: Alignment) -> List<Size> {
  var versions = likely_versions(sheet, played_versions(sheet, alignment))
  for passage, pick in alignment.picks {
    if passage.pass == alignment.anchors.last()?.pass { versions[passage.choice] = pick.version }
  }

  places_in(sheet, versions)
}

fn places_in(sheet: Sheet, versions: [Word]) -> List<Size> {
  var places = List<Size>()
  for index, place in sheet.places {
    if place.branch is some(branch) and branch.version != versions[branch.choice] { continue }
    places.push(index)
  }

  places
}
