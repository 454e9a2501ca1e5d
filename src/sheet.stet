// The cue sheet: the places at which cues are meant to fire, and how they follow one another.

// The aligner weighs every place of a cue each time that it fires, so this bounds its work.
pub const max_places_per_cue = 100

// A name that can be sent in a message: printable ASCII, with no spaces.
pub type Word = Text where 1 <= it.size <= 40 and it.bytes.all(byte => '!' <= byte <= '~')

// What a desk fires, such as LX 12.5. A sheet may call for the same cue at several places.
pub data Cue { desk: Word, number: Word }

pub Cue is Shown {
  fn text(self) -> Text { "{@desk} {@number}" }
}

// A choice is a passage that has several versions, of which one is played. `choice` is its position
// in `Sheet.choices`.
pub data Branch { choice: Size, version: Word }

// A number of steps from one cue to the next, and the time that's planned for them.
pub data Distance { steps: Int = 0, time: Duration = 0s }

pub fn Distance.plus(self, other: Distance) -> Distance {
  Distance { steps: @steps + other.steps, time: @time + other.time }
}

pub fn Distance.minus(self, other: Distance) -> Distance {
  Distance { steps: @steps - other.steps, time: @time - other.time }
}

// One cue line of the sheet. Other modules refer to it by its position in `Sheet.places`.
pub data Place {
  cue: Cue,
  act: Text,  // This is empty before the first act.
  scene: Text,
  note: Text,
  branch: Branch?,      // This is none outside a choice.
  planned: Duration,    // The planned gap since the cue before.
  follows: List<Size>,  // The places that can come just before. After a choice there are several.

  from_top: Distance,  // This counts the shortest version of each earlier choice.
  detour: Distance,    // How much longer this place's version is than the shortest of its choice.
}

// No cue has to come before it. Each choice ahead of it has a version with no cues.
pub fn Place.can_open_show(self) -> Bool { @from_top.steps == 0 }

// Returns the shortest way to a later place.
pub fn Place.distance_to(self, later: Place) -> Distance {
  direct = later.from_top.minus(@from_top)
  if @branch?.choice == later.branch?.choice { direct } else { direct.plus(@detour) }
}

// Rivals are in different versions of one choice, so one run through the show can't have both.
pub fn Place.is_rival_of(self, other: Place) -> Bool {
  claim result
    == (@branch is some(one)
      and other.branch is some(two)
      and one.choice == two.choice
      and one != two)

  (some(mine), some(theirs)) = (@branch, other.branch) else return false
  mine.choice == theirs.choice and mine.version != theirs.version
}

// No other place comes between two places of one choice.
pub spec fn has_whole_choices(places: [Place]) -> Bool {
  every last in 0..places.size {
    every first in 0..last {
      every between in first..last {
        if places[first].branch?.choice is some(choice) and places[last].branch?.choice == choice {
          places[between].branch?.choice == choice
        }
      }
    }
  }
}

// `choices` has the names of each choice's versions, with the usual version first.
pub type Sheet {
  pub readonly places: List<Place>,
  pub readonly choices: List<List<Word>>,
  empty_versions: List<List<Word>>,  // each choice's versions that have no cues
}
  claim has_whole_choices(@places)

pub fn Sheet.new(take places: List<Place>, take choices: List<List<Word>>) -> Sheet {
  proved require has_whole_choices(places)

  with_cues = Set.of(places.filter_map(place => place.branch))
  empty_versions = List.filled_by(choices.size, choice => {
    choices[choice].filter(version => not with_cues.has(Branch { choice, version }))
  })

  Sheet { places, choices, empty_versions }
}

// Returns the first of a choice's allowed versions that has no cues.
pub fn Sheet.version_without_cues(self, choice: Size, is_allowed: fn(Word) -> Bool) -> Word? {
  @empty_versions[choice].first_where(is_allowed)
}
