import ./normal { Normal }
import ./samples { night_of, second, sheet_of }

// The sheet has gaps of 20, 30 and 40 seconds, and A fires at second 10. Returns a second.
fn finish_at(now: Int, night_outline: Str, normals: Normals = Normals()) -> Int {
  night = night_of(night_outline)
  places: List<Size> = [0, 1, 2, 3]
  ahead = places[max(night.firings.size - 1, 0)..]
  finish(sheet_of("A B:20 C:30 D:40"), normals, night, ahead, night.firings.last()?.at, second(now))
    .seconds()
}

test "a show that hasn't begun would take its whole length from now" {
  expect finish_at(500, "") == 590
}

test "the finish holds still until the next cue is overdue" {
  expect [10, 20, 30, 31, 90].map(now => finish_at(now, "A")) == [100, 100, 100, 101, 160]
}

test "a slow scene moves the finish once" {
  expect finish_at(80, "A B:70") == 150 and finish_at(110, "A B:70 C:30") == 150
}

test "the finish slides during a stop, by just the time that's lost" {
  expect finish_at(75, "A stop:5") == 160
  expect finish_at(120, "A stop:5 resume:100") == 200
  expect finish_at(130, "A stop:5 resume:100 B:15") == 200
}

test "what was learned comes before the plan" {
  var normals = Normals()
  normals[(1, 2)] = Normal { typical: 35s, tolerance: none, nights: 1 }
  expect finish_at(10, "A", normals) == 105
}

test "a finished show finished at its last cue" { expect finish_at(900, "A B C D") == 40 }
