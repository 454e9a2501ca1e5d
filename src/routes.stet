// Which way a night takes through the sheet's choices. There are three answers:
//
// - `played_versions` is what the matched firings show, and leaves the other choices unknown. It's
//   for the report's `version` lines.
// - `whole` fills those in, from the top of the show to its end. It's for the skipped
//   cues and the running times.
// - `ahead` is the pass that the show is on. It's for the next cue and the forecast.
//
// The last two go by the alignment's picks where it has any, and otherwise by `likely_versions`.
import ./alignment { Alignment, Match }
import ./choice { Passage }
import ./sheet { Sheet, Word }

// Returns the version that was last played in each choice, where that's known.
pub fn played_versions(sheet: Sheet, alignment: Alignment) -> List<Word?> {
  if sheet.choices.is_empty() { return [] }
  var played: List<Word?> = List.filled(sheet.choices.size, none)
  matches = alignment.in_sheet_order()
  for index, latest in matches {
    before: Match? = if index > 0 { matches[index - 1] } else { none }
    is_next = match before {
      some(other) => latest.comes_right_after(other, sheet)
      none => sheet.places[latest.place].can_open_show()
    }

    if is_next {
      for choice in choices_between(sheet, before?.place, latest.place) {
        pick = alignment.picks.get(Passage { pass: latest.pass, choice })
        played[choice] = sheet.version_without_cues(choice, name => name == pick?.version)
          else sheet.version_without_cues(choice, _ => true)
      }
    }

    if sheet.places[latest.place].branch is some(branch) { played[branch.choice] = branch.version }
  }

  played
}

// Returns the choices that lie wholly between two places. With no first, that's from the top.
fn choices_between(sheet: Sheet, first: Size?, last: Size) -> List<Size> {
  var choices = sheet.places[(first else 0)..last].filter_map(place => place.branch?.choice)
  choices.dedup()
  choices.filter(choice => {
    choice != sheet.places[last].branch?.choice
      and not (first is some(place) and sheet.places[place].branch?.choice == choice)
  })
}

// A choice that wasn't played is likely to go as the last one that offered the same name did. That
// is only a guess, so unlike an understudy whom the cast has on, it may rest on the gaps alone.
// Failing that it takes its usual version, whose name other roles may share.
fn likely_versions(sheet: Sheet, played: [Word?]) -> List<Word> {
  var precedents = List<Word>()
  for choice, names in sheet.choices {
    version = played[choice] else continue
    precedents.retain(name => not names.has(name))
    precedents.push(version)
  }

  var versions = List<Word>()
  for choice, names in sheet.choices {
    likely = played[choice] else precedents.last_where(name => names[1..].has(name))
    versions.push(likely else names[0])
  }

  versions
}

// Returns tonight's places, from the top of the show to its end. A choice where nothing fired goes
// to the understudy who was on at the time.
pub fn whole(sheet: Sheet, alignment: Alignment) -> List<Size> {
  played = played_versions(sheet, alignment)
  var versions = likely_versions(sheet, played)

  // The last pick stands, but one that a cue gave reason for outranks an understudy's.
  picks = alignment.picks.entry_list().sorted_by(entry => not entry.value.is_understudy_on)
  for entry in picks {
    if played[entry.key.choice] is none { versions[entry.key.choice] = entry.value.version }
  }

  places_in(sheet, versions)
}

// Returns the places of the pass that the show is on. An understudy who's on now takes the choices
// that are still to come, however an earlier pass played them.
pub fn ahead(sheet: Sheet, alignment: Alignment) -> List<Size> {
  var versions = likely_versions(sheet, played_versions(sheet, alignment))
  for passage, pick in alignment.picks {
    if passage.pass == alignment.anchors.last()?.pass { versions[passage.choice] = pick.version }
  }

  places_in(sheet, versions)
}

fn places_in(sheet: Sheet, versions: [Word]) -> List<Size> {
  var places = List<Size>()
  for index, place in sheet.places {
    if place.branch is some(branch) and branch.version != versions[branch.choice] { continue }
    places.push(index)
  }

  places
}
