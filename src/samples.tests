// Helpers for writing sheets and nights in tests.
import random
import ./gaps { Normals }
import ./normal { Normal }
import ./performance { Firing, Performance, Stop }
import ./sheet { Cue, Sheet, Word }
import ./sheet_file
import ./span
import ./track { Candidate }

pub fn second(n: Int) -> Moment { Moment.epoch() + 1s * n }

// In "A B:30 version=x C version=y D end", each capital word is a cue of the desk LX. Its planned
// gap is ten seconds, unless another follows a colon.
pub fn sheet_of(outline: Str) -> Sheet {
  lines = outline.words().map(word => {
    (number, gap) = word.cut(':')
    if word == "end" or word.has('=') {
      word.replace("=", " ")
    } else {
      "LX {number} {gap else "10"}"
    }
  })

  sheet_file.parse(lines.join("\n")) catch e { panic("{e}") }
}

// In "A B:30 stop resume:300 C", each capital word is a firing by the desk LX. The night opens at
// second 0, and each event comes ten seconds after the last, unless another gap follows a colon.
pub fn night_of(outline: Str) -> Performance {
  var night = Performance { opened: second(0), firings: [], stops: [] }, at = second(0)
  for word in outline.words() {
    (event, gap) = word.cut(':')
    at += span.parse(gap else "10") else panic("bad gap in {word}")
    match event {
      "stop" => night.stops.push(Stop { from: at, until: none })
      "resume" => night.stops[night.stops.size - 1].until = at
      else => night.firings.push(Firing { cue: Cue { desk: "LX", number: event }, at, heard: at })
    }
  }

  night
}

// Every gap is steady at its planned length, within half a second.
pub fn steady_as_planned(sheet: Sheet) -> Normals {
  var normals = Normals()
  for to, place in sheet.places {
    for from in place.follows {
      normals[(from, to)] = Normal { typical: place.planned, tolerance: 500ms, nights: 5 }
    }
  }

  normals
}

// Offers each firing every place for its cue, at its own turn.
pub fn candidates_in(sheet: Sheet, night: Performance) -> List<Candidate> {
  places = List.filled_by(sheet.places.size, place => Size(place))
  List.filled_by(night.firings.size, firing => Candidate {
    firing,
    turn: firing,
    places: places.filter(place => sheet.places[place].cue == night.firings[firing].cue),
  })
}

// A small sheet with a choice, a cue that's used three times and two cues that are called together.
pub fn tangled_sheet() -> Sheet {
  sheet_of("A B:60 version=usual C A version=other D B end E:200 A F:0")
}

// Returns the places of the way through a sheet that has these versions, one for each choice.
pub fn way_through(sheet: Sheet, versions: [Word]) -> List<Size> {
  List.filled_by(sheet.places.size, place => Size(place)).filter(place => {
    not (sheet.places[place].branch is some(branch) and branch.version != versions[branch.choice])
  })
}

pub fn draw_way(edit rng: random.Rng, sheet: Sheet) -> List<Size> {
  way_through(sheet, sheet.choices.map(names => names[rng.below(names.size)]))
}

pub fn cues_at(sheet: Sheet, places: [Size]) -> List<Text> {
  places.map(place => "{sheet.places[place].cue.number}")
}

// Fires these cues at gaps that have nothing to do with their plans.
pub fn at_any_pace(edit rng: random.Rng, cues: [Text]) -> Performance {
  night_of(cues.map(cue => "{cue}:{[2, 10, 45][rng.below(3)]}").join(" "))
}

// Returns a sheet whose cues are named for their places, and one way through it. A version has up
// to fourteen cues, or none, and a choice may be anywhere.
pub fn draw_route(edit rng: random.Rng) -> (Sheet, List<Size>) {
  var outline = "", route = List<Size>(), place: Size = 0
  for _ in 0..1 + rng.below(5) {
    versions = 1 + rng.below(3)
    played = rng.below(versions)
    for version in 0..versions {
      if versions > 1 { outline.add("version=v{version} ") }
      for _ in 0..[0, 1, 2, 9, 14][rng.below(5)] {
        outline.add("C{place} ")
        if version == played { route.push(place) }
        place += 1
      }
    }

    if versions > 1 { outline.add("end ") }
  }

  (sheet_of("{outline} C{place}"), route + [place])
}

// `letter` counts from A, so the last isn't in the tangled sheet.
pub data Event { letter: Letter, seconds: u8, follows_stop: Bool }
pub type Letter = Int where 0 <= it <= 6

pub fn generated_night(events: [Event]) -> Performance {
  words = events.map(event => {
    firing = "{Char(u8(65 + event.letter))}:{event.seconds}"
    if event.follows_stop { "stop resume {firing}" } else { firing }
  })

  night_of(words.join(" "))
}
