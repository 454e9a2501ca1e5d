// How far a show has got, and which way it's taking through the sheet's choices.
import ./alignment { Alignment, Match }
import ./sheet { Sheet, Word }

// Returns the latest cue of the show. That's the track's last anchor, unless the cues just after it
// have already fired, out of turn.
pub fn current(sheet: Sheet, alignment: Alignment) -> Match? {
  anchor = try alignment.anchors.last()
  var latest = Match { firing: anchor.firing, pass: anchor.pass, place: anchor.place }
  for later in alignment.in_sheet_order() {
    if later.comes_right_after(latest, sheet) { latest = later }
  }

  latest
}

// Returns the version that was played in each choice, where that's known.
pub fn played_versions(sheet: Sheet, alignment: Alignment) -> List<Word?> {
  var played: List<Word?> = List.filled(sheet.choices.size, none)
  matches = alignment.in_sheet_order()
  for index, latest in matches {
    if index > 0 and latest.comes_right_after(matches[index - 1], sheet) {
      for choice in choices_between(sheet, matches[index - 1].place, latest.place) {
        played[choice] = version_without_cues(sheet, choice)
      }
    }

    if sheet.places[latest.place].branch is some(branch) { played[branch.choice] = branch.version }
  }

  played
}

// Returns the choices that lie wholly between two places.
fn choices_between(sheet: Sheet, first: Size, last: Size) -> List<Size> {
  var choices = sheet.places[first + 1..last].filter_map(place => place.branch?.choice)
  choices.dedup()
  choices.filter(choice => {
    choice != sheet.places[first].branch?.choice and choice != sheet.places[last].branch?.choice
  })
}

fn version_without_cues(sheet: Sheet, choice: Size) -> Word? {
  with_cues =
    sheet.places.filter_map(place => place.branch).filter(branch => branch.choice == choice)
  sheet.choices[choice].first_where(
    version => not with_cues.any(branch => branch.version == version)
  )
}

// Returns tonight's places, from the top of the show to its end. An understudy is usually on for
// the whole night, so a choice that's unknown takes the latest version that was played under one of
// its names. Failing that, it takes its usual version.
pub fn route(sheet: Sheet, alignment: Alignment) -> List<Size> {
  played = played_versions(sheet, alignment)
  cast = played.filter_map(version => version)
  var versions = List<Word>()
  for choice, names in sheet.choices {
    versions.push(played[choice] else cast.last_where(name => names.has(name)) else names[0])
  }

  var places = List<Size>()
  for index, place in sheet.places {
    if place.branch is some(branch) and branch.version != versions[branch.choice] { continue }
    places.push(index)
  }

  places
}
