import random
import ./samples { candidates_in, Event, generated_night, night_of, sheet_of, tangled_sheet }

const alphabet = "A B C D E F G H I J K L M N O P Q R S T U V W X Y Z"

// Gives each firing's place, with a ' for each time that the show had gone back, or "-" if the
// firing is off the track.
fn track(sheet_outline: Str, night_outline: Str) -> Text {
  sheet = sheet_of(sheet_outline)
  night = night_of(night_outline)
  var words: List<Text> = night.firings.map(_ => "-")
  for anchor in follow(sheet, night, candidates_in(sheet, night)) {
    words[anchor.firing] = "{anchor.place}{"'".repeat(anchor.pass)}"
  }

  words.join(" ")
}

test "a show that goes by the book is followed, even through a short skip" {
  expect track(alphabet, "") == ""
  expect track(alphabet, "A B C") == "0 1 2"
  expect track(alphabet, "A B E:1") == "0 1 4"
}

test "one stray firing doesn't move the show, and two in a row do" {
  expect track(alphabet, "A B X") == "0 1 -"
  expect track(alphabet, "A B X C") == "0 1 - 2"
  expect track(alphabet, "A B X Y") == "0 1 23 24"
  expect track(alphabet, "X Y") == "23 24"
}

test "a repeated passage is a new pass, and a double firing isn't" {
  expect track(alphabet, "A B C B C D") == "0 1 2 1' 2' 3'"
  expect track(alphabet, "A B B:0.2 C") == "0 1 - 2"
}

test "after a stop, one firing is enough to go back" {
  expect track(alphabet, "A B C stop resume B") == "0 1 2 1'"
}

test "a desk with few cues is followed while a busy one is silent" {
  expect track(alphabet, "A M:120 Y:120") == "0 12 24"
}

test "a cue that's used several times goes where its neighbors put it" {
  expect track("BELL A B BELL C BELL", "BELL A B BELL C BELL") == "0 1 2 3 4 5"
  expect track("BELL A B BELL C BELL", "B BELL") == "2 3"
}

test "a show can go back to a cue that's used sixty times" {
  scenes = List.filled_by(60, scene => "BELL A{scene} B{scene}")
  night = "{scenes[..51].join(" ")} stop resume BELL A50 B50 BELL A51"
  expect track(scenes.join(" "), night).ends_with(" 152 150' 151' 152' 153' 154'")
}

test "the version is told by its cues, or else by its timing, or else it's the usual one" {
  sheet = "A version=usual B C version=other B D version=slow B C:25 version=cut end E"
  expect track(sheet, "A B") == "0 1"
  expect track(sheet, "A B C E") == "0 1 2 7"
  expect track(sheet, "A B D E") == "0 3 4 7"
  expect track(sheet, "A B C:24 E") == "0 5 6 7"
  expect track(sheet, "A E") == "0 7"
}

test "an understudy who takes over starts a new pass" {
  sheet = "A version=principal B C version=understudy X Y end D"
  expect track(sheet, "A B stop resume X Y D") == "0 1 3' 4' 5'"
}

test "a firing that's a candidate for two turns is anchored once" {
  candidates = [
    Candidate { firing: 0, turn: 0, places: [0] },
    Candidate { firing: 1, turn: 1, places: [1] },
    Candidate { firing: 0, turn: 2, places: [2] },
  ]
  anchors = follow(sheet_of("A B:0 A:0"), night_of("A B:0 X:0"), candidates)
  expect anchors.map(anchor => anchor.firing) == [0, 1]
}

// ## The search against trying every track

fn visit_of(night: Performance, firing: Size, place: Size) -> Visit {
  at = night.firings[firing].at
  Visit { firing, turn: firing, place, at, stops: night.stops.count(stop => stop.from < at) }
}

fn gain(sheet: Sheet, last: Visit?, visit: Visit) -> Int {
  from = last else return anchor_reward - start_cost(sheet.places[visit.place])
  anchor_reward - move_cost(sheet, from, visit)
}

fn best_score(sheet: Sheet, night: Performance, rest: [Candidate], last: Visit?) -> Int {
  candidate = rest.first() else return 0
  var best = best_score(sheet, night, rest[1..], last)
  for place in candidate.places {
    visit = visit_of(night, candidate.firing, place)
    best = max(best, gain(sheet, last, visit) + best_score(sheet, night, rest[1..], visit))
  }

  best
}

fn found_score(sheet: Sheet, night: Performance) -> Int {
  var score = 0, last: Visit? = none
  for anchor in follow(sheet, night, candidates_in(sheet, night)) {
    visit = visit_of(night, anchor.firing, anchor.place)
    score += gain(sheet, last, visit)
    last = visit
  }

  score
}

test "no track scores more than the one that's found" (events: [Event; 7]) {
  sheet = tangled_sheet()
  night = generated_night(events)
  expect found_score(sheet, night) == best_score(sheet, night, candidates_in(sheet, night), none)
}

// Tries every visit after every earlier one, and drops none.
fn best_score_by_visit(sheet: Sheet, night: Performance) -> Int {
  var scores: List<(Visit?, Int)> = [(none, 0)]
  for candidate in candidates_in(sheet, night) {
    reached = candidate.places.map(place => {
      visit = visit_of(night, candidate.firing, place)
      (some(visit), scores.map(((last, score)) => score + gain(sheet, last, visit)).max() else 0)
    })

    scores.append(reached)
  }

  scores.map(((_, score)) => score).max() else 0
}

test "nor does one on a sheet whose cues are used up to a hundred times" (seed: u32) {
  var rng = random.new(seed), words = List<Text>()
  shared = each("BELL", "FLASH BANG")
  sheet = sheet_of(List.filled_by(40 + rng.below(61), n => "{shared} A{n} B{n}").join(" "))

  // The show plays a few passages from anywhere, with or without a stop before each.
  for _ in 0..3 {
    if rng.below(2) == 0 { words.push("stop resume") }
    passage = sheet.places[rng.below(sheet.places.size)..].first_items(3 + rng.below(3))
    for place in passage { words.push(place.cue.number) }
  }

  night = night_of(words.join(" "))
  expect found_score(sheet, night) == best_score_by_visit(sheet, night)
}

// ## Strays in any number

// The bell is used a hundred times, far apart, and every other cue once.
fn long_sheet() -> Sheet {
  sheet_of(List.filled_by(1_300, n => if n % 13 == 0 { "BELL:60" } else { "C{n}:60" }).join(" "))
}

fn draw_place(edit rng: random.Rng) -> Size { Size(13 * rng.below(100) + 1 + rng.below(11)) }

// Plays two cues from each of the first and the last place, with some strays after each of the
// middle two. Returns the places that the track ends at.
fn end_of_track(first: Size, strays: Str, last: Size, more_strays: Str = "") -> List<Size> {
  sheet = long_sheet()
  night = night_of("C{first} C{first + 1}:60 {strays} C{last}:5 {more_strays} C{last + 1}:5")
  follow(sheet, night, candidates_in(sheet, night)).last_items(2).map(anchor => anchor.place)
}

test "however a cue chatters, two firings move the show, even if it goes on between them" (
  seed: u32,
) {
  var rng = random.new(seed)
  (first, last) = (draw_place(edit rng), draw_place(edit rng))
  stuck = [first, first + 1, draw_place(edit rng)][rng.below(3)]
  if (stuck - last).abs() < 13 or (first - last).abs() < 13 { return }
  chatter = "C{stuck}:0.01 "
  expect end_of_track(first, chatter.repeat(rng.below(300)), last, chatter.repeat(rng.below(300)))
    == [last, last + 1]
}

test "two firings in a row also move it after strays that could be at hundreds of places" (
  seed: u32,
) {
  var rng = random.new(seed)
  (first, last) = (draw_place(edit rng), draw_place(edit rng))
  if (first - last).abs() < 13 { return }

  // The cues go backwards, so that they don't make a passage.
  scattered = List.filled_by(rng.below(300), _ => draw_place(edit rng)).sorted().reversed()
  strays = scattered.map(place => "C{place}:0.01 ").join("") + "BELL:0.01 ".repeat(rng.below(9))
  expect end_of_track(first, strays, last) == [last, last + 1]
}
