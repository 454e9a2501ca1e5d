import ./samples { night_of, sheet_of }

fn learned(sheet_outline: Str, night_outline: Str) -> Text {
  sheet = sheet_of(sheet_outline)
  words = lessons(sheet, night_of(night_outline), Normals()).map(gap => {
    "{sheet.places[gap.from.place].cue.number}{sheet.places[gap.to.place].cue.number}:{gap.length}"
  })

  words.join(" ")
}

test "gaps follow the sheet's order, whatever order the cues fired in" {
  expect learned("A B C D", "A B:11 C:12 D:13") == "AB:11s BC:12s CD:13s"
  expect learned("A B C:0 D", "A C B:1 D") == "AB:11s BC:-1s CD:11s"
}

test "there's no gap over a skipped cue, or from one pass to the next" {
  expect learned("A B C D", "A C D") == "CD:10s"
  expect learned("A B C D", "A B C B C:12 D") == "AB:10s BC:10s BC:12s CD:10s"
  expect learned("A version=long B C version=cut end D", "A B D") == "AB:10s"
  expect learned("A version=long B C version=cut end D", "A D") == "AD:10s"
}

test "a gap with a stop in it isn't learned, however short the stop" {
  expect learned("A B C D", "A B stop:1 resume:0.001 C:9 D") == "AB:10s CD:10s"
  expect learned("A B C:0 D", "A C stop:1 resume:1 B:1 D") == ""
  expect learned("A B C D", "A B stop C D") == "AB:10s"
}

test "a stop inside a GO is in no gap that's learned, whichever desk was ahead" {
  expect learned("A B C:0 D", "A B stop:0.1 resume:0.1 C:0.1 D") == "AB:10s CD:10s"
  expect learned("A B C:0 D", "A C stop:0.1 resume:0.1 B:0.1 D") == ""
}

test "a gap that only touches a stop is learned" {
  expect learned("A B C D", "A B stop:0 resume C:0 D") == "AB:10s CD:10s"
}

test "a gap on the edge of being held is judged by its GO, and measured by its own firings" {
  expect learned("A B C:0", "A C:69.9 B:0.2") == "AB:70.1s BC:-200ms"
  expect learned("A B:0 C", "B A:0.2 C:69.9") == "AB:-200ms BC:70.1s"
}

test "a long stop isn't learned even if nobody announced it" {
  expect learned("A B C D", "A B C:300 D") == "AB:10s CD:10s"
  expect learned("A B C:0 D", "A C B:300 D") == ""
}
