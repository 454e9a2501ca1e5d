import random
import ./samples { draw_route, Event, generated_night, night_of, second, sheet_of, tangled_sheet }

const alphabet = "A B C D E F G H I J K L M N O P Q R S T U V W X Y Z"

// Gives each firing's place, with a ' for each time that the show had gone back, or else its
// reason.
fn verdicts_in(sheet_outline: Str, night: Performance) -> Text {
  words = align(sheet_of(sheet_outline), night).verdicts.map(verdict => match verdict {
    :matched(slot) => "{slot.place}{"'".repeat(slot.pass)}"
    :unmatched(reason) => "{reason.name}"
  })

  words.join(" ")
}

fn verdicts(sheet_outline: Str, night_outline: Str) -> Text {
  verdicts_in(sheet_outline, night_of(night_outline))
}

test "cues that are called together may fire in any order" {
  sheet = "A B C:0 D:0 E"
  expect verdicts(sheet, "A C B:0.1 D:0.1 E") == "0 2 1 3 4"
  expect verdicts(sheet, "A D C:0.1 B:0.1 E") == "0 3 2 1 4"
  expect verdicts("A B:0 C", "B A:0.1 C") == "1 0 2"
}

test "a late cue keeps its place, unless the show has long moved on" {
  expect verdicts(alphabet, "A C D E B F") == "0 2 3 4 1 5"
  expect verdicts(alphabet, "A C D E F G H B I").ends_with("7 1 8")
  expect verdicts(alphabet, "A C D E F G H I B J").ends_with("8 out_of_place 9")
}

test "a cue out of turn at the start of a repeat belongs to the repeat" {
  expect verdicts(alphabet, "A B C D stop resume C B:0.1 D E") == "0 1 2 3 2' 1' 3' 4'"
}

test "a place is taken once in a pass" {
  expect verdicts(alphabet, "A B B:0.2 C") == "0 1 fired_again 2"
  expect verdicts(alphabet, "A D B:1 C D E") == "0 fired_again 1 2 3 4"
}

test "a cue from the version that isn't being played has no place" {
  sheet = "A version=principal B C version=understudy X Y end D"
  expect verdicts(sheet, "A X C:1 Y D") == "0 3 out_of_place 4 5"
}

test "a version that isn't played puts no distance between the cues around it" {
  sheet = "A version=long F G H I J K L M N O P Q version=short X Y end B C D"
  expect verdicts(sheet, "A X B C Y:1 D") == "0 13 15 16 14 17"
  expect verdicts(sheet, "A X Y C:20") == "0 13 14 16"
}

test "a firing that isn't part of the show says why" {
  var night = night_of("A A WORKERS stop B resume B C")
  night.opened = second(15)
  night.firings[5].heard -= 6s
  expect verdicts_in(alphabet, night) == "before_opening 0 not_in_sheet during_stop 1 clock_ahead"
}

test "no pass has a place twice or mixes versions, and each match is for the cue that fired" (
  events: List<Event>,
) {
  sheet = tangled_sheet()
  night = generated_night(events)
  alignment = align(sheet, night)
  expect alignment.verdicts.size == night.firings.size

  var taken = List<Slot>()
  for index, verdict in alignment.verdicts {
    :matched(slot) = verdict else continue
    place = sheet.places[slot.place]
    expect place.cue == night.firings[index].cue
    for other in taken.filter(other => other.pass == slot.pass) {
      expect other.place != slot.place and not place.is_rival_of(sheet.places[other.place])
    }

    taken.push(slot)
  }
}

// ## Which firings are one GO

const call_of_four = "A B C:0 D:0 E:0 F"

test "a GO lasts up to a second, and a cue that's further from it is followed as it fired" {
  expect verdicts(call_of_four, "A D E:0 B:1 C:0 F") == "0 3 4 1 2 5"
  expect verdicts(call_of_four, "A D E:0 B:1.001 C:0 F") == "0 3 4 1' 2' 5'"
  expect verdicts(call_of_four, "A D E:0.02 B:0.02 C:0.98 F") == "0 3 4 1 2 5"
  expect verdicts(call_of_four, "A D E:0.98 B:0.02 C:0.02 F") == "0 3 4 1 2 5"
}

test "a call that straggles, and cues that aren't called together, are followed as they fired" {
  expect verdicts(call_of_four, "A E D:0.7 C:0.7 B:0.7 F") == "0 4 3 2 1 5"
  expect verdicts("A B C:0.1 D:0.1 E:0.1 F", "A D E:0.1 B:0.1 C:0.1 F") == "0 3 4 1' 2' 5'"
}

test "other firings may come in the middle of a GO" {
  expect verdicts(call_of_four, "A D E:0 X:0.1 A:0.1 B:0.1 C:0 F")
    == "0 3 4 not_in_sheet fired_again 1 2 5"
  expect verdicts("A B C:0 D:0 E:0 F:0.5 G:0", "A D E:0 G:0.5 B:0.1 F:0.1 C:0.1") == "0 3 4 6 1 5 2"
}

test "a cue that fires twice around a GO is listed once, and doesn't cut the GO in two" {
  expect verdicts(call_of_four, "A C D:0.97 E:0.02 B:0.02 C:0.02 F") == "0 fired_again 3 4 1 2 5"
  expect verdicts(call_of_four, "A D D:0.02 E:0.02 B:0.02 C:0.02 F") == "0 3 fired_again 4 1 2 5"
  expect verdicts(call_of_four, "A E D:0.02 D:0.02 B:0.02 C:0.02 F") == "0 4 3 fired_again 1 2 5"
  expect verdicts(call_of_four, "A D E:0.02 B:0.02 C:0.02 D:0.01 F") == "0 3 4 1 2 fired_again 5"
}

test "a GO that's given twice within a second is a repeat" {
  sheet = each(call_of_four, "A version=usual B C:0 D:0 E:0 version=other E D:0 C:0 B:0 end")
  expect verdicts(sheet, "A D E:0 B:0 C:0 E:0.5 D:0 C:0 B:0") == "0 3 4 1 2 4' 3' 2' 1'"
}

test "calls that have the same cues each keep their own order" {
  sheet = "A B C:0 D E C B:0 F"
  expect verdicts(sheet, "A C B:0.1 D E B C:0.1 stop resume B C:0.1 F") == "0 2 1 3 4 6 5 6' 5' 7'"
  expect verdicts(sheet, "A C B:0.1 stop resume C B:0.1 D") == "0 2 1 2' 1' 3'"
}

test "a quick passage isn't taken for a call that has its cues in another order" {
  sheet = "{call_of_four} D E:0.2 B:0.2 C:0.2 G"
  expect verdicts(sheet, "A D E:0 B:0 C:0 F D E:0.2 B:0.2 C:0.2 G") == "0 3 4 1 2 5 6 7 8 9 10"
  expect verdicts("A B C:0.5 B:0 D", "A B C:0.5 B:0.02 D") == "0 1 2 3 4"
}

test "a lost report among quick calls that share cues is just a skip" {
  expect verdicts(
    "S T A:0.5 D:0.5 E:0 A:0 C:0.5 D:0 E:0 Y Z",
    "S T A:0.5 D:0.5 E:0.02 A:0.02 D:0.46 E:0.02 Y Z",
  ) == "0 1 2 3 4 5 7 8 9 10"
  expect verdicts(
    "S T A:0.5 C:0 F:0.5 A:0 E:0 C:0 E:0.5 F:0 Y Z",
    "S T A:0.5 C:0.02 F:0.48 A:0.02 C:0.02 E:0.46 F:0.02 Y Z",
  ) == "0 1 2 3 4 5 7 8 9 10 11"
}

test "a version that fits as it fired beats one that would borrow a cue from the next call" {
  expect verdicts(
    "S T version=usual A:0.2 B:0 version=other A:0.5 A:0 end C:0.2 B:0 D:0 Y Z",
    "S T A:0.5 A:0.02 C:0.18 B:0.02 D:0.02 Y Z",
  ) == "0 1 4 5 6 7 8 9 10"
}

test "a crowded call that's given again is a repeat in any order, if its cues are its own" {
  first = each("A B:0.02 C:0.02", "B C:0.02 A:0.02", "C A:0.02 B:0.02", "C B:0.02 A:0.02")
  again = each("A C:0.02 D:0.02", "C D:0.02 A:0.02", "D A:0.02 C:0.02", "D C:0.02 A:0.02")
  found = verdicts("S T A:0.5 B:0 C:0 D:0 E:0.5 F:0 Y", "S T {first} {again} E:0.5 F:0.02 Y")
  expect found.words().list().sorted().join(" ") == "0 1 2 2' 3 4 4' 5' 6' 7' 8'"
}

test "a cue's two firings in one GO keep their order, whatever other calls make of them" {
  sheet = "S T A A:0 B:0 D:0 D A D:0 B:0 C:0 C B A:0 B:0 A:0 B Y Z"
  expect verdicts(sheet, sheet.replace(":0", ":0.02"))
    == List.filled_by(19, place => "{place}").join(" ")
}

test "a call may use a cue twice" {
  expect verdicts("A B C:0 B:0 D:0 E", "A D B:0.1 B:0.1 C:0.1 E") == "0 4 1 3 2 5"
  expect verdicts("A version=x B:0 version=y C:0 end B:0 D:0", "D B:0 C:0 A:0") == "4 3 2 0"
}

// ## Choices of any shape

// Each firing is a place, and the second at which its cue fires.
fn are_all_matched(sheet: Sheet, fired: [(Size, Int)]) -> Bool {
  firings = fired.sorted_by(((_, at)) => at).map(((place, at)) => {
    Firing { cue: sheet.places[place].cue, at: second(at), heard: second(at) }
  })

  align(sheet, Performance { opened: second(0), firings, stops: [] }).verdicts
    .all(verdict => verdict is :matched(slot) and slot.pass == 0)
}

test "a late cue or some lost reports leave no firing unmatched, whatever isn't played" (
  seed: u32,
) {
  var rng = random.new(seed)
  (sheet, route) = draw_route(edit rng)
  on_time = List.filled_by(route.size, turn => (route[turn], 10 * turn))
  for turn in 1..route.size {
    var late = copy on_time
    late[turn].1 += 10 * (1 + rng.below(6)) + 5
    expect are_all_matched(sheet, late)

    // The show is followed from the first report that does arrive.
    last_heard = rng.below(turn)
    expect are_all_matched(sheet, on_time[..last_heard + 1] + [on_time[turn]])
  }
}
