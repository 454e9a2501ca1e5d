// Where each of the sheet's choices lies, and which places its versions have.
import ./sheet { Cue, Sheet, Word }
import ./track { Candidate }

// One pass through one choice, which is known by its position in `Sheet.choices`.
pub data Passage { pass: Size, choice: Size }

pub Passage is Ordered

// `number` is its position in `Sheet.choices`. A version with no cues isn't in `places`. `twins`
// groups the versions that have the same cues in the same order, and a group may have just one.
pub data Choice {
  number: Size,
  first: Size,
  last: Size,
  places: Map<Word, List<Size>>,
  twins: List<List<Word>>,
  twins_of: Map<Word, Size>,  // each version's position in `twins`
}

// Returns the choices that have any cues, in the sheet's order.
pub fn Choice.all_in(sheet: Sheet) -> List<Choice> {
  claim every choice in result { choice.has_true_twins(sheet) }

  var choices = List<Choice>(), first: Size = 0
  for run in sheet.places.chunks_by(place => place.branch?.choice) {
    if run[0].branch is some(branch) {
      choices.push(Choice(sheet, branch.choice, first, first + run.size - 1))
    }

    first += run.size
  }

  choices
}

fn Choice.new(sheet: Sheet, number: Size, first: Size, last: Size) -> Choice {
  claim result.has_true_twins(sheet)

  var places = Map<Word, List<Size>>()
  for place in first..=last {
    if sheet.places[place].branch is some(branch) {
      places.get_or_insert(branch.version, []).push(place)
    }
  }

  twins = twins_among(sheet, places)
  Choice { number, first, last, places, twins, twins_of: positions_in(twins) }
}

fn twins_among(sheet: Sheet, places: Map<Word, List<Size>>) -> List<List<Word>> {
  claim every twins in result { are_twins(sheet, places, twins) }

  var by_cues = Map<List<Cue>, List<Word>>()
  for version, own in places {
    invariant every cues, twins in by_cues {
      every twin in twins {
        places.get(twin) is some(theirs) and are_for(sheet, theirs, cues)
      }
    }

    by_cues.get_or_insert(own.map(place => sheet.places[place].cue), []).push(version)
  }

  by_cues.values()
}

fn positions_in(groups: [List<Word>]) -> Map<Word, Size> {
  claim every version, index in result { index < groups.size and groups[index].has(version) }

  var positions = Map<Word, Size>()
  for index, group in groups {
    for version in group { positions[version] = index }
  }

  positions
}

pub fn Choice.has(self, place: Size) -> Bool { @first <= place <= @last }

// Returns the candidate's places that are in this choice.
pub fn Choice.places_for(self, candidate: Candidate) -> [Size] {
  candidate.places_between(@first, @last)
}

pub fn Choice.places_in(self, version: Word, candidate: Candidate) -> [Size] {
  own = @places[version]
  candidate.places_between(own[0], own[own.size - 1])
}

spec fn are_for(sheet: Sheet, places: [Size], cues: [Cue]) -> Bool {
  places.size == cues.size and every step, place in places {
    place < sheet.places.size and sheet.places[place].cue == cues[step]
  }
}

spec fn have_same_cues(sheet: Sheet, own: [Size], theirs: [Size]) -> Bool {
  own.size == theirs.size and every step, place in own {
    place < sheet.places.size
      and theirs[step] < sheet.places.size
      and sheet.places[place].cue == sheet.places[theirs[step]].cue
  }
}

spec fn are_twins(sheet: Sheet, places: Map<Word, List<Size>>, versions: [Word]) -> Bool {
  every one in versions {
    every other in versions {
      places.get(one) is some(own)
        and places.get(other) is some(theirs)
        and have_same_cues(sheet, own, theirs)
    }
  }
}

pub spec fn Choice.has_true_twins(self, sheet: Sheet) -> Bool {
  every version, index in @twins_of {
    index < @twins.size and @twins[index].has(version) and are_twins(sheet, @places, @twins[index])
  }
}
