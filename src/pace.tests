import random
import ./samples { night_of, second, sheet_of, steady_as_planned }

// Gives each slow or quick scene's name, the second at which it began, and its percentage.
fn paces_with(sheet: Sheet, night_outline: Str, normals: Normals) -> Text {
  night = night_of(night_outline)
  unusual(sheet, night, alignment.align(sheet, night), normals)
    .map(pace => "{pace.name}@{pace.began.seconds()}:{pace.percent()}")
    .join(" ")
}

fn paces_in(sheet_outline: Str, night_outline: Str) -> Text {
  sheet = sheet_of(sheet_outline)
  paces_with(sheet, night_outline, steady_as_planned(sheet))
}

test "a pace is the median, and has to explain three gaps" {
  expect paces_in("A B C D E F", "A B:11 C:11 D:11 E:19 F:3") == "-@10:10"
  expect paces_in("A B C D E", "A B:11 C:11 D:11.4 E:11.4") == "-@10:12"
  expect paces_in("A B C D", "A B:11 C:11 D:11.5") == "-@10:10"
  expect paces_in("A B C D", "A B:11 C:11 D:11.501") == ""
  expect paces_in("A B C D", "A B:10.501 C:10.501 D:10.501") == "-@10:5.01"
  expect paces_in("A B C D", "A B:10.501 C:10.501 D:10.5") == ""
  expect paces_in("A B C D E F G H", "A B:11 C:11 D:11 E F G H") == ""
}

test "a pace has to be at least 2% from the usual" {
  (length, expected) = each(
    ("102", "-@10:2"),
    ("101.999", ""),
    ("98", "-@10:-2"),
    ("98.001", ""),
    ("102.5", "-@10:2.5"),
  )
  expect paces_in("A B:100 C:100 D:100", "A B:{length} C:{length} D:{length}") == expected
}

test "each scene has its own pace, from the gaps that follow its cues" {
  sheet = "scene=Waltz A B C scene=Galop D E F scene=Waltz G H"
  expect paces_in(sheet, "A B:12 C:12 D:12 E:8 F:8 G:8 H:12") == "Waltz@10:20 Galop@46:-20"
  expect paces_in(sheet, "A B C:12 D:12 E:12 F G H") == ""
}

test "a call, a loose gap, a stop and a hold say nothing about a pace" {
  expect paces_in("A B:1 C:1 D:1", "A B:2 C:2 D:2") == ""
  expect paces_in("A B:1.001 C:1.001 D:1.001", "A B:2.002 C:2.002 D:2.002") == "-@10:100"
  expect paces_in("A B C D", "A B:12 C:12 stop:1 resume:1 D") == ""
  expect paces_in("A B C D", "A B:70 C:70 D:70") == "-@10:600"
  expect paces_in("A B C D", "A B:70 C:70 D:70.1") == ""

  sheet = sheet_of("A B C D E F G H")
  var normals = steady_as_planned(sheet)
  for from in 3..7 { normals[(from, from + 1)].tolerance = none }
  expect paces_with(sheet, "A B:11 C:11 D:11 E F G H", normals) == "-@10:10"
}

test "a gap counts each time that it's played" {
  expect paces_in("A B C", "A B:11 C:11") == ""
  expect paces_in("A B C", "A B:11 C:11 stop resume A B:11 C:11") == "-@10:10"
}

// A model of a pace in exact fractions, for gaps that are each a typical length and a length in
// tenths of a second, within half a second. Returns the pace's nearest percentage.
fn exact_percent(played: [(Int, Int)]) -> Int? {
  var sorted = copy played
  sorted.sort_with((one, other) => one.1 * other.0 < other.1 * one.0)
  (low, high) = (sorted[(sorted.size - 1) / 2], sorted[sorted.size / 2])
  (above, below) = (low.1 * high.0 + high.1 * low.0, 2 * low.0 * high.0)
  explained = played.count(((typical, length)) => {
    (length - typical).abs() > 5 and (length * below - typical * above).abs() <= 5 * below
  })

  if (above - below).abs() * 50 < below or explained < 3 { return none }
  (above - below).sign() * (((above - below).abs() * 200 + below) / (2 * below))
}

test "a pace is just what exact fractions give" (seed: u32) {
  var rng = random.new(seed)
  thousandths = 5 * (180 + rng.below(41))
  played = List.filled_by(3 + rng.below(6), _ => {
    typical = [30, 70, 200, 400, 600][rng.below(5)]
    (typical, typical * thousandths / 1_000 + [0, 0, 0, 1, 5, -5, 6, -6][rng.below(8)])
  })

  var planned = "TOP", fired = "TOP"
  for cue, (typical, length) in played {
    planned.add(" {cue}:{typical / 10}")
    fired.add(" {cue}:{length / 10}.{length % 10}")
  }

  (sheet, night) = (sheet_of(planned), night_of(fired))
  found = unusual(sheet, night, alignment.align(sheet, night), steady_as_planned(sheet))
  expect found.first()?.percent().round() == exact_percent(played).map(percent => F64(percent))
}
