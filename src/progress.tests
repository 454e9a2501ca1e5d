import random
import ./alignment
import ./samples { night_of, second, sheet_of }

fn current_cue(sheet_outline: Str, night_outline: Str) -> Text {
  sheet = sheet_of(sheet_outline)
  latest = current(sheet, alignment.align(sheet, night_of(night_outline))) else return "none"
  sheet.places[latest.place].cue.number
}

test "the current cue is the furthest of those that were called together" {
  expect current_cue("A B C:0 D E F", "") == "none"
  expect current_cue("A B C:0 D E F", "A C B:0.1") == "C"
  expect current_cue("A B C:0 D E F", "A F B:1") == "B"
  expect current_cue("A B C:0 D E F", "A B C:0 D stop resume B") == "B"
}

fn to_come(night_outline: Str, now: Int) -> Text {
  sheet = sheet_of("A version=principal B:20 version=understudy X:5 end C:30 D:40")
  night = night_of(night_outline)
  cues_to_come(sheet, night, alignment.align(sheet, night), Normals(), second(now))
    .map(((place, at)) => "{sheet.places[place].cue.number}:{at.seconds()}")
    .join(" ")
}

test "each cue that's still to come has a time, which slides once the next is overdue" {
  expect to_come("", 5) == "A:5 B:25 C:55 D:95"
  expect to_come("A", 15) == "B:30 C:60 D:100"
  expect to_come("A", 31) == "B:31 C:61 D:101"
  expect to_come("A X:5 stop:5 resume:100", 120) == "C:145 D:185"
  expect to_come("A B C D", 900) == ""
}

test "another role's principal doesn't send an understudy home" {
  sheet = sheet_of("""
    A version=principal B version=anna X end
    version=principal C version=tom Y end
    D version=principal E version=anna Z end
    """)
  found = position(sheet, night_of("A X C D"), Normals(), second(40))
  expect found.next.map(place => sheet.places[place].cue.number) == "Z"
}

// ## An understudy whose cues have shown that they're on

// Up to `most` of the same four cues, with any planned gaps.
fn draw_cues(edit rng: random.Rng, most: Int) -> Text {
  List.filled_by(rng.below(most + 1), _ => "S{rng.below(4)}:{[2, 10, 45][rng.below(3)]}").join(" ")
}

// Fires the cues at these places, at gaps that have nothing to do with their plans.
fn at_any_pace(edit rng: random.Rng, sheet: Sheet, places: [Size]) -> Performance {
  words = places.map(place => "{sheet.places[place].cue.number}:{[2, 10, 45][rng.below(3)]}")
  night_of(words.join(" "))
}

fn understudy_places(sheet: Sheet) -> List<Size> {
  List
    .filled_by(sheet.places.size, place => Size(place))
    .filter(place => (sheet.places[place].branch?.version else "u") == "u")
}

// Checks that these places have fired, and that the rest of the understudy's show is expected.
fn expect_understudy(sheet: Sheet, night: Performance, fired: [Size]) {
  expect alignment.align(sheet, night).in_sheet_order().map(each => each.place) == fired
  expect position(sheet, night, Normals(), second(9_000)).next
    == understudy_places(sheet).first_where(place => place > fired[fired.size - 1])
}

test "an understudy who plays on is followed, whatever cues are shared and whatever the gaps" (
  seed: u32,
) {
  var rng = random.new(seed), outline = "version=p P version=u U end"
  for _ in 0..5 {
    for version in ["p u", "p u x", "p x u"][rng.below(3)].words() {
      outline.add(" version={version} {draw_cues(edit rng, 3)}")
    }

    outline.add(" end {draw_cues(edit rng, 2)}")
  }

  sheet = sheet_of(outline)
  places = understudy_places(sheet)
  for count in 1..=places.size {
    expect_understudy(sheet, at_any_pace(edit rng, sheet, places[..count]), places[..count])
  }
}

test "an understudy is still followed if the desk that tells the versions apart goes quiet" (
  seed: u32,
) {
  var rng = random.new(seed), outline = "version=p P version=u U end"
  for choice in 0..5 {
    shared = 1 + rng.below(3)
    for version in ["p", "u"] {
      var cues = List.filled_by(shared, number => "S{choice}.{number}")
      for number in 0..1 + rng.below(2) {
        cues.insert(rng.below(cues.size + 1), "quiet{version}{choice}.{number}")
      }

      outline.add(" version={version} ")
      outline.add(cues.map(cue => "{cue}:{[2, 10, 45][rng.below(3)]}").join(" "))
    }

    outline.add(" end AFTER{choice}")
  }

  sheet = sheet_of(outline)
  heard = understudy_places(sheet)
    .filter(place => not sheet.places[place].cue.number.starts_with("quiet"))
  for count, place in heard {
    if sheet.places[place].branch is not none { continue }
    expect_understudy(sheet, at_any_pace(edit rng, sheet, heard[..count + 1]), heard[..count + 1])
  }
}
