import ./alignment
import ./samples { night_of, second, sheet_of }

fn current_cue(sheet_outline: Str, night_outline: Str) -> Text {
  sheet = sheet_of(sheet_outline)
  latest = current(sheet, alignment.align(sheet, night_of(night_outline))) else return "none"
  sheet.places[latest.place].cue.number
}

test "the current cue is the furthest of those that were called together" {
  expect current_cue("A B C:0 D E F", "") == "none"
  expect current_cue("A B C:0 D E F", "A C B:0.1") == "C"
  expect current_cue("A B C:0 D E F", "A F B:1") == "B"
  expect current_cue("A B C:0 D E F", "A B C:0 D stop resume B") == "B"
}

fn to_come(night_outline: Str, now: Int) -> Text {
  sheet = sheet_of("A version=principal B:20 version=understudy X:5 end C:30 D:40")
  night = night_of(night_outline)
  cues_to_come(sheet, night, alignment.align(sheet, night), Normals(), second(now))
    .map(((place, at)) => "{sheet.places[place].cue.number}:{at.seconds()}")
    .join(" ")
}

test "each cue that's still to come has a time, which slides once the next is overdue" {
  expect to_come("", 5) == "A:5 B:25 C:55 D:95"
  expect to_come("A", 15) == "B:30 C:60 D:100"
  expect to_come("A", 31) == "B:31 C:61 D:101"
  expect to_come("A X:5 stop:5 resume:100", 120) == "C:145 D:185"
  expect to_come("A B C D", 900) == ""
}

test "another role's principal doesn't send an understudy home" {
  sheet = sheet_of("""
    A version=principal B version=anna X end
    version=principal C version=tom Y end
    D version=principal E version=anna Z end
    """)
  found = position(sheet, night_of("A X C D"), Normals(), second(40))
  expect found.next.map(place => sheet.places[place].cue.number) == "Z"
}
