// Gives each choice to the version that fits it best, and keeps an understudy on once the night's
// cues have shown that they are.
//
// The track settles each choice by itself, and by the cues that came in turn. This goes through its
// choices in the order that they were played, counts the other cues too, and gives ties to whoever
// is on.
import ./choice { Choice, Passage }
import ./hearing { Hearing, Reading }
import ./performance { Performance }
import ./placing { Slot }
import ./sheet { Sheet, Word }
import ./track { Anchor, anchors_fit, Candidate, candidates_fit }

// The version for a choice that the track may not show. With an understudy who's on, that can be
// one where nothing fired, or one that's still to come. Otherwise it's one that was played with no
// cue in turn, because it has none or they all came out of turn.
pub data Pick { version: Word, is_understudy_on: Bool }

pub type Picks = Map<Passage, Pick>

// `anchors` is the track, with each choice in its version.
pub data Casting { anchors: List<Anchor>, picks: Picks }

pub fn pick_versions(
  sheet: Sheet,
  performance: Performance,
  candidates: [Candidate],
  tracked: [Anchor],
) -> Casting {
  proved require candidates_fit(sheet, performance, candidates)
  proved require anchors_fit(sheet, performance, tracked) and track.goes_forward(sheet, tracked)

  claim anchors_fit(sheet, performance, result.anchors)
    and track.goes_forward(sheet, result.anchors)
  claim if track.go_straight(sheet, candidates) and tracked.size == candidates.size {
    result.anchors == tracked
  }

  var anchors = copy tracked, picks = Picks()
  choices = Choice.all_in(sheet)
  if choices.is_empty() { return Casting { anchors, picks } }

  by_turn = candidates.sorted_by(candidate => candidate.turn)
  var on_track = Set.of(anchors.map(anchor => anchor.firing))
  var cast = List<Word>()  // those who are on, with the last to be seen at the end
  var passages = Heap.of(passages_of(sheet, choices, by_turn, anchors), (one, other) => one < other)
  while passages.pop((one, other) => one < other) is some(passage) {
    invariant anchors_fit(sheet, performance, anchors)

    if passages.peek() == passage { continue }
    pass = passage.pass
    choice = choices[choices.partition_point(each => each.number < passage.choice)]
    hearing = Hearing(sheet, performance, by_turn, anchors, on_track, pass, choice)
    (understudy, found) = decide(hearing, edit cast)
    if understudy is some(version) {
      picks[passage] = Pick { version, is_understudy_on: true }
    } else if found is some(reading) and reading.anchors.is_empty() {
      picks[passage] = Pick { version: reading.version, is_understudy_on: false }
    }

    reading = found else continue
    if reading.anchors == anchors[reading.start..reading.end] { continue }

    for anchor in anchors[reading.start..reading.end] { on_track.swap_remove(anchor.firing) }
    on_track.extend(reading.anchors.map(anchor => anchor.firing))
    anchors.replace_range(reading.start, reading.end, reading.anchors)

    // The new reading may get further than the track did.
    reached = reading.anchors.last()?.place else continue
    for later in passages_over(choices, pass, choice.last + 1, reached) {
      passages.push(later, (one, other) => one < other)
    }
  }

  // If every firing is on the track at its only place, nothing can have moved.
  if tracked.size == candidates.size and candidates.all(candidate => candidate.places.size == 1) {
    return Casting { anchors: tracked, picks }
  }

  Casting { anchors: track.with_passes_apart(sheet, anchors), picks }
}

// Returns the understudy who takes a choice, and its reading if anything tells.
fn decide(hearing: Hearing, edit cast: List<Word>) -> (Word?, Reading?) {
  proved require hearing.is_sound()

  claim if result.1 is some(reading) {
    anchors_fit(hearing.sheet, hearing.performance, reading.anchors)
  }

  names = hearing.sheet.choices[hearing.choice.number]
  offered = cast.filter(name => names.has(name))
  readings = hearing.best_readings()
  best = readings.first() else return (offered.last(), none)

  // An understudy stays on unless the cues fit another version better.
  var taken: Reading? = none
  for name in offered {
    reading = readings.first_where(each => each.version == name)
      else hearing.reread(best, version => version == name)
    if reading is none { cast.retain(other => other != name) } else { taken = reading }
  }

  if taken is none and readings.size == 1 and is_shown(hearing, best, names[0]) { taken = best }

  reading = taken else return (none, best)
  cast.retain(other => other != reading.version)
  cast.push(reading.version)
  (reading.version, reading)
}

// Whether the best reading is an understudy's, and no other version fits as well by moving later
// cues. There may be thousands, so all but the usual one are tried together.
fn is_shown(hearing: Hearing, best: Reading, usual: Word) -> Bool {
  proved require hearing.is_sound()

  best.version != usual
    and hearing.reread(best, version => version == usual) is none
    and hearing.reread(best, version => version != usual and version != best.version) is none
}

// Returns the choices that the track plays, those that a firing out of turn could be in, and those
// that are still to come. One that's jumped only counts the first time. Some are listed twice.
fn passages_of(
  sheet: Sheet,
  choices: [Choice],
  candidates: [Candidate],
  anchors: [Anchor],
) -> List<Passage> {
  latest = anchors.last() else return []
  var passages = passages_over(choices, latest.pass, latest.place, sheet.places.size)
  var furthest: Size = 0
  for index, anchor in anchors {
    var from = min(furthest, anchor.place)
    if anchors.get(index - 1) is some(before)
        and before.pass == anchor.pass
        and sheet.places[anchor.place].follows.has(before.place) {
      from = before.place
    }

    passages.append(passages_over(choices, anchor.pass, from, anchor.place))
    furthest = max(furthest, anchor.place)
  }

  on_track = Set.of(anchors.map(anchor => anchor.firing))
  var slots = Set<Slot>()
  for candidate in candidates {
    if not on_track.has(candidate.firing) {
      slots.extend(placing.nearby_slots(sheet, anchors, candidate))
    }
  }

  for slot in slots {
    passages.append(passages_over(choices, slot.pass, slot.place, slot.place))
  }

  passages
}

// Returns the choices that have any of the places from `first` to `last`.
fn passages_over(choices: [Choice], pass: Size, first: Size, last: Size) -> List<Passage> {
  var passages = List<Passage>()
  start = choices.partition_point(choice => choice.last < first)
  for index in start..choices.partition_point(choice => choice.first <= last) {
    passages.push(Passage { pass, choice: choices[index].number })
  }

  passages
}
