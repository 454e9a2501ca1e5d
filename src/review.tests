import random
import ./history { History }
import ./performance { Firing }
import ./samples { night_of, second, sheet_of, steady_as_planned }

const outline = "A B C D:0 E F G H"

// Five nights in which every gap is as planned, apart from the one before F, which is loose.
fn five_nights() -> Normals {
  var history = History.new()
  for night in 0..5 {
    history.learn(sheet_of(outline), night_of("A B C D:0.1 E F:{6 + 2 * night} G H"), night)
  }

  history.normals(sheet_of(outline))
}

fn as_reported(sheet: Sheet, night: Performance, normals: Normals) -> List<Slip> {
  aligned = alignment.align(sheet, night)
  slips(sheet, night, aligned, normals, pace.unusual(sheet, night, aligned, normals))
}

fn slip_list(sheet: Sheet, night: Performance, normals: Normals) -> Text {
  as_reported(sheet, night, normals)
    .map(slip => "{sheet.places[slip.gap.to.place].cue.number}:{slip.by}")
    .join(" ")
}

fn slips_in(night_outline: Str) -> Text {
  slip_list(sheet_of(outline), night_of(night_outline), five_nights())
}

test "a cue that's off by itself is listed, and the one after it isn't" {
  expect slips_in("A B C D:0.1 E F G H") == ""
  expect slips_in("A B:13 C:7 D:0.1 E F G H") == "B:3s"
  expect slips_in("A B:7 C:13 D:0.1 E F G H") == "B:-3s"
  expect slips_in("A B D:10.1 C:2.9 E:7.1 F G H") == "C:3s"
}

test "cues that slip together are listed once" {
  expect slips_in("A B C:13 D:0.1 E:7 F G H") == "C:3s"
  expect slips_in("A B:13 C D:0.1 E:7 F G H") == "B:3s"
}

test "separate slips are all listed" {
  expect slips_in("A B:13 C:13 D:0.1 E F G H") == "B:3s C:3s"
  expect slips_in("A B:13 C:2 D:0.1 E F G H") == "B:3s C:-8s"
}

test "a loose gap, a stop and a hold are never out of step" {
  expect slips_in("A B C D:0.1 E F:50 G H") == ""
  expect slips_in("A stop resume B C D:0.1 E F G H") == ""
  expect slips_in("A B:200 C D:0.1 E F G H") == ""
}

const ballad = "A B:120 C:120 D:0 E:120 F:120 G:120"

// Every gap of the ballad is steady.
fn slips_in_ballad(night: Performance) -> Text {
  sheet = sheet_of(ballad)
  var history = History.new()
  for number in 0..5 { history.learn(sheet, night_of(ballad), number) }
  slip_list(sheet, night, history.normals(sheet))
}

test "a cue that's over a minute late is listed, and not the one that gets back in step" {
  expect slips_in_ballad(night_of("A B:190 C:50 D:0 E:120 F:120 G:120")) == "B:70s"
}

test "however far off one cue or call is, it's the only one that's listed" {
  seconds = each(-119..301)
  slipped = each("B", "C", "D", "CD", "E", "F")
  var night = night_of(ballad)
  for edit firing in night.firings {
    if slipped.contains(firing.cue.number) {
      firing.at += 1s * seconds
      firing.heard = firing.at
    }
  }

  night.firings.sort_by(firing => firing.at)

  // Two cues in a row that come after both E and F take the show back. See NOTES.md.
  goes_back = slipped == "CD" and seconds > 240
  expect repeats(alignment.align(sheet_of(ballad), night)).size == Int(goes_back)
  expect slips_in_ballad(night)
    == if seconds == 0 or goes_back { "" } else { "{slipped[..1]}:{1s * seconds}" }
}

// ## Runs of slips

const nine_cues = "1 2 3 4 5 6 7 8 9"

// Each cue fires this many milliseconds behind its planned beat. Any after those are on it.
fn night_behind(sheet: Sheet, behind: [Int]) -> Performance {
  firings = List.filled_by(sheet.places.size, index => {
    at = second(100) + sheet.places[index].from_top.time + 1ms * (behind.get(index) else 0)
    Firing { cue: sheet.places[index].cue, at, heard: at }
  })

  Performance { opened: second(0), firings: firings.sorted_by(firing => firing.at), stops: [] }
}

fn normals_by_the_book(sheet: Sheet) -> Normals {
  var history = History.new()
  for number in 0..5 { history.learn(sheet, night_behind(sheet, []), number) }
  history.normals(sheet)
}

fn slips_if_behind(sheet_outline: Str, seconds: [Int]) -> Text {
  sheet = sheet_of(sheet_outline)
  slip_list(
    sheet,
    night_behind(sheet, seconds.map(each => each * 1_000)),
    normals_by_the_book(sheet),
  )
}

test "a cue that's back on the beat after two slips isn't listed" {
  expect slips_if_behind(nine_cues, [0, 0, 2, 2]) == "3:2s"
  expect slips_if_behind(nine_cues, [0, 0, 2, 4]) == "3:2s 4:2s"
  expect slips_if_behind(nine_cues, [0, 0, 10, -10]) == "3:10s 4:-20s"
}

test "a run of slips has up to four cues, and is only made up for once" {
  expect slips_if_behind(nine_cues, [0, 0, 2, 2, 2, 2]) == "3:2s"
  expect slips_if_behind(nine_cues, [0, 0, 2, 2, 2, 2, 2]) == "3:2s 8:-2s"
  expect slips_if_behind(nine_cues, [0, 0, 2, 2, 0, 2]) == "3:2s 6:2s"
}

test "a slip inside a run is made up for by itself, and the run goes on" {
  expect slips_if_behind(nine_cues, [0, 0, 2, 5, 2]) == "3:2s 4:3s"
}

// The gap before D is the one that's given. The others are steady at ten seconds, within half a
// one.
fn slips_around(fourth: Normal, night_outline: Str) -> Text {
  sheet = sheet_of("A B C D E F G")
  var normals = normals_by_the_book(sheet)
  normals[(2, 3)] = fourth
  slip_list(sheet, night_of(night_outline), normals)
}

const steady = Normal { typical: 10s, tolerance: 500ms, nights: 5 }

test "a skip, a stop, a hold, a repeat or a loose gap breaks a run" {
  expect slips_around(steady, "A B:12 C D E F:8") == "B:2s"
  expect slips_around(steady, "A B:12 C E:20 F:8") == "B:2s F:-2s"
  expect slips_around(steady, "A B:12 C stop:1 resume:1 D:8 E F:8") == "B:2s F:-2s"
  expect slips_around(steady, "A B C:12 D C D E:8") == "C:2s E:-2s"
  expect slips_around(Normal { ..steady, tolerance: none }, "A B:12 C D E F:8") == "B:2s F:-2s"
  expect slips_in_ballad(night_of("A B:110 C:190 D:0 E:120 F:60")) == "B:-10s F:-60s"
  expect slips_in_ballad(night_of("A B:190 C:120 D:0 E:50")) == "E:-70s"
}

test "a gap within a call needn't be steady, and its error counts" {
  quick = Normal { typical: 1s, tolerance: none, nights: 5 }
  expect slips_around(quick, "A B:12 C D:2 E F G:7") == "B:2s"
  expect slips_around(quick, "A B:12 C D:2 E F G:8") == "B:2s G:-2s"
}

test "the next cue makes up for a slip by itself, whatever a call in between adds" {
  quick = Normal { typical: 1s, tolerance: none, nights: 5 }
  expect slips_around(quick, "A B C:12 D:2 E:8") == "C:2s"
}

test "a run's errors are held to the tolerance of its first gap or its last, and no other" {
  wide = Normal { ..steady, tolerance: 2s }
  expect slips_around(steady, "A B:12 C D:8.5") == "B:2s"
  expect slips_around(steady, "A B:12 C D:8.501") == "B:2s D:-1.499s"
  expect slips_around(wide, "A B:15 C D:7") == "B:5s"
  expect slips_around(wide, "A B C D:15 E F:7") == "D:5s"
  expect slips_around(wide, "A B:15 C D E:7") == "B:5s E:-3s"
  expect slips_around(wide, "A B:12 C D E:8") == "B:2s"
}

test "a slip that's made up for a little at a time isn't made up for again" {
  expect slips_around(steady, "A B:10.8 C:9.6 D E:9.2") == "B:800ms E:-800ms"
}

// Plays calls of one to three cues, each some seconds behind the beat. Returns those that are
// listed if no scene is slow or quick.
fn calls_listed(edit rng: random.Rng, behind: [Int]) -> List<Int> {
  var words = List<Text>(), call_of = List<Int>()
  for call in 0..behind.size {
    for cue in 0..1 + rng.below(3) {
      words.push("{call}.{cue}:{if cue == 0 { "10" } else { ["0", "0.4", "1"][rng.below(3)] }}")
      call_of.push(call)
    }
  }

  sheet = sheet_of(words.join(" "))
  night = night_behind(sheet, call_of.map(call => behind[call] * 1_000))
  slips(sheet, night, alignment.align(sheet, night), normals_by_the_book(sheet), [])
    .map(slip => call_of[slip.gap.to.place])
}

test "whatever up to four calls do, the one that's back on the beat isn't blamed" (seed: u32) {
  var rng = random.new(seed), behind: List<Int> = [0]
  for _ in 0..5 {
    for _ in 0..rng.below(5) { behind.push([-2, 1, 2, 4][rng.below(4)]) }
    behind.push(0)
  }

  listed = calls_listed(edit rng, behind)
  for call in 1..behind.size {
    if behind[call] == 0 { expect not listed.has(call) }
    if behind[call] != 0 and behind[call - 1] == 0 { expect listed.has(call) }
  }
}

test "a call that changes the beat is listed, unless it goes back to one that was just left" (
  seed: u32,
) {
  var rng = random.new(seed), expected = List<Int>(), not_made_up = List<Int>()
  behind = List.filled_by(20, _ => [0, 0, 0, 2, 2, 4, -1][rng.below(7)])
  for call in 1..behind.size {
    if not_made_up.first_where(slip => call - slip <= 4 and behind[slip - 1] == behind[call])
        is some(first) {
      not_made_up = not_made_up.filter(slip => slip < first)
    } else if behind[call] != behind[call - 1] {
      expected.push(call)
      not_made_up.push(call)
    }
  }

  expect calls_listed(edit rng, behind) == expected
}

// ## Slow scenes and skips

type Position = Int where 1 <= it <= 7

test "however slow one scene is, no later cue is listed" (slow: Position, extra_tenths: u16) {
  var words: List<Text> = ["A:10", "B:10", "C:10", "D:0.1", "E:10", "F:10", "G:10", "H:10"]
  letter = "{words[slow][..1]}"
  words[slow] = "{letter}:{10 + extra_tenths / 10}.{extra_tenths % 10}"
  listed = slips_in(words.join(" "))
  expect listed == "" or (listed.starts_with(letter) and not listed.contains(" "))
}

fn slips_if_steady(sheet_outline: Str, night_outline: Str) -> Text {
  sheet = sheet_of(sheet_outline)
  slip_list(sheet, night_of(night_outline), steady_as_planned(sheet))
}

test "in a slow scene, a cue has to be off the same way by its pace and by the usual timings" {
  song = "A B C D E F G"
  expect slips_if_steady(song, "A B:12 C:12 D:12 E:12 F:12 G:15") == "G:5s"
  expect slips_if_steady(song, "A B:12 C:12 D:12 E:12 F:12 G:7") == "G:-3s"
  expect slips_if_steady(song, "A B:12 C:12 D:12 E:12 F:12 G:11") == ""
  expect slips_if_steady(song, "A B:12 C:12 D:12 E:12 F:12 G:10") == ""
}

test "a scene's pace excuses no call and no other scene" {
  expect slips_if_steady("A B C D E:1", "A B:20 C:20 D:20 E:2") == "E:1s"
  expect slips_if_steady("A B C scene=Next D E", "A B:12 C:12 D:12 E:12") == "E:2s"
}

test "a scene's pace doesn't change what's held" {
  sheet = sheet_of("A B C D E")
  var normals = steady_as_planned(sheet)
  normals[(3, 4)].typical = 100s
  expect slip_list(sheet, night_of("A B:8 C:8 D:8 E:150"), normals) == "E:50s"

  // At the scene's pace, F only gets back in step after E, so E is listed though its gap was held.
  expect slips_if_steady("A B C D E:100 F:100", "A B:11 C:11 D:11 E:180 F:40") == "E:80s"
}

// Three scenes of five gaps, each at a tempo of its own. Each cue fires `off` from its beat.
fn night_at(tempos: [Int], off: [Duration]) -> (Sheet, Performance) {
  sheet = sheet_of("scene=X 0 1 2 3 4 scene=Y 5 6 7 8 9 scene=Z 10 11 12 13 14 15")
  var firings = List<Firing>(), beat = second(100)
  for index, place in sheet.places {
    firings.push(Firing { cue: place.cue, at: beat + off[index], heard: beat })
    if index < 15 { beat += 10s * tempos[index / 5] / 100 }
  }

  (sheet, Performance { opened: second(0), firings, stops: [] })
}

// By the usual timings alone, D would only be getting back in step after two cues that were off.
test "a cue that's off for its scene is listed, even if that puts it on the usual beat" {
  expect slips_if_steady("A B C D E F G", "A B:9 C:9 D:12 E:6 F:9 G:9") == "D:2s"
  expect slips_if_steady("A B C D E F G", "A B:11 C:11 D:8 E:14 F:11 G:11") == "D:-2s"
}

test "a cue that's late for a quick scene has to be outside its usual tolerance too" {
  expect slips_if_steady("A B C D E F", "A B:9 C:9 D:10.5 E:9 F:9") == ""
  expect slips_if_steady("A B C D E F", "A B:9 C:9 D:10.501 E:9 F:9") == "D:501ms"
}

test "in slow and quick scenes, a cue that's late for its scene is the only one listed" (
  seed: u32,
) {
  var rng = random.new(seed), off = List.filled(16, 0s)
  late = 1 + rng.below(15)
  off[late] = 4s

  // A tempo within 5% keeps these gaps inside their tolerance, so its scene isn't slow or quick.
  tempos = List.filled_by(3, _ => [100, 94 - rng.below(15), 106 + rng.below(35)][rng.below(3)])
  (sheet, night) = night_at(tempos, off)
  by = 10s * tempos[(late - 1) / 5] / 100 + 4s - 10s
  expect slip_list(sheet, night, steady_as_planned(sheet)) == "{late}:{by}"
}

test "in a song that's 10% quick, a cue that's over 1.5 s late is listed wherever it comes" {
  var off = List.filled(16, 0s)
  late = each(1..16)
  off[late] = each(1_501ms, 2s, 2_500ms, 3s)
  (sheet, night) = night_at([90, 90, 90], off)
  expect slip_list(sheet, night, steady_as_planned(sheet)) == "{late}:{off[late] - 1s}"
}

test "a scene's pace never lists a cue that kept its distance, and a slip is from the usual one" (
  seed: u32,
) {
  var rng = random.new(seed)
  off = List.filled_by(16, _ => 1s * [0, 0, 0, 0, 0, -1, 1, 2][rng.below(8)])
  (sheet, night) = night_at(List.filled_by(3, _ => [80, 90, 100, 110, 120][rng.below(5)]), off)
  for slip in as_reported(sheet, night, steady_as_planned(sheet)) {
    cue = slip.gap.to.place
    expect slip.by == night.firings[cue].at - night.firings[cue - 1].at - 10s
    expect slip.by.abs() > 500ms
  }
}

fn skips_in(night_outline: Str) -> List<List<Size>> {
  sheet = sheet_of("A B C version=usual D version=other X end E F G")
  skips(sheet, alignment.align(sheet, night_of(night_outline)))
}

test "a cue is skipped once the show has passed it, unless it fires on another pass" {
  expect skips_in("") == [] and skips_in("A B") == []
  expect skips_in("B F") == [[0], [2, 3, 5]]
  expect skips_in("A B C X E") == []
  expect skips_in("A C stop resume B C") == []
}
