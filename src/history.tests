import random
import ./samples { night_of, sheet_of }
import ./sheet_file

fn history_of(sheet_outline: Str, nights: [Str]) -> History {
  var history = History.new()
  for number, night in nights {
    history.learn(sheet_of(sheet_outline), night_of(night), number)
  }

  history
}

// Gives each gap's places, its typical length and the number of nights behind that.
fn History.summary(self, sheet_outline: Str) -> Text {
  @normals(sheet_of(sheet_outline))
    .map(((from, to), learned) => "{from}-{to}:{learned.typical}*{learned.nights}")
    .join(" ")
}

test "a night counts once for a gap, by its last playing" {
  expect history_of("A B C", ["A B:11 A B:12 C"]).summary("A B C") == "0-1:12s*1 1-2:10s*1"
}

test "only the last twenty nights of each gap count" {
  sheet = "A version=usual B version=other X end"
  history = history_of(sheet, ["A X:7"] + List.filled(30, "A B:11") + List.filled(11, "A B:12"))
  expect history.summary(sheet) == "0-1:12s*20 0-2:7s*1"
}

test "the same cues are learned apart in each version, and at each use" {
  sheet = "version=usual A B version=slow A B:30 end A B:50"
  history = history_of(sheet, ["A B:11 A B:51", "A B:31 A B:53"])
  expect history.summary(sheet) == "0-1:11s*1 2-3:31s*1 1-4:10s*1 3-4:10s*1 4-5:52s*2"
}

test "adding a cue to the sheet only loses the gap that it splits" {
  expect history_of("A B C", ["A B:11 C:12"]).summary("A NEW B C") == "2-3:12s*1"
}

test "cutting one use of a cue doesn't give its timings to another" {
  history = history_of("A FLASH BANG:1 B FLASH BANG:5 C", ["A FLASH BANG:1 B FLASH BANG:5 C"])
  expect history.summary("A B FLASH BANG:5 C") == "1-2:10s*1 2-3:5s*1 3-4:10s*1"
}

test "giving a passage an understudy keeps what was learned of the principal" {
  history = history_of("A B C D", ["A B:11 C:12 D:13"])
  expect history.summary("A version=principal B C version=understudy B X end D")
    == "0-1:11s*1 1-2:12s*1 2-5:13s*1"
}

test "a night can be forgotten" {
  var history = history_of("A B C", ["A B:11", "A B:15 C"])
  history.forget(1)
  expect history.summary("A B C") == "0-1:11s*1"
}

// ## Edits to the sheet

// A cue line, which keeps its `id` through every edit. The gap before it always lasts `10 + id`
// seconds, so a timing shows whose it is.
data DrawnLine { id: Int, cue: Text, planned: Int, is_principal: Bool = false }

fn draw_line(edit rng: random.Rng, id: Int) -> DrawnLine {
  DrawnLine { id, cue: ["FLASH", "BANG", "C{id}"][rng.below(3)], planned: 10 + id }
}

// Each of the principal's lines is a choice, in which the understudy has the same cue.
fn sheet_with(lines: [DrawnLine]) -> Sheet {
  texts = lines.map(line => {
    text = "LX {line.cue} {line.planned}"
    if line.is_principal { "version principal\n{text}\nversion other\n{text}\nend" } else { text }
  })

  sheet_file.parse(texts.join("\n")) catch e { panic("{e}") }
}

// Learns a night on which each line's gap lasts as long as its `id` says.
fn History.play(edit self, lines: [DrawnLine], number: Size) {
  night = lines.map(line => "{line.cue}:{10 + line.id}").join(" ")
  @learn(sheet_with(lines), night_of(night), number)
}

// Changes one run of lines. `cut` has the last run that was taken out, which may be put back.
fn draw_edit(
  edit rng: random.Rng,
  edit lines: List<DrawnLine>,
  edit cut: List<DrawnLine>,
  id: Int,
) {
  var run = lines.split_off(rng.below(lines.size))
  rest = run.split_off(min(1 + rng.below(3), run.size))
  match rng.below(6) {
    0 => run = List.filled_by(2, index => draw_line(edit rng, id + index)) + run
    1 => if not rest.is_empty() { cut = replace(edit run, []) }
    2 => run = replace(edit cut, []) + run
    3 => lines = replace(edit run, []) + lines
    4 => for edit line in run { line.planned += 100 }
    else => for edit line in run { line.is_principal = not line.is_principal }
  }

  lines += run + rest
}

test "through any edits, a gap has its own timings, and only those" (seed: u32) {
  var rng = random.new(seed), history = History.new(), nights = Map<(Int, Int), Int>()
  var lines = List.filled_by(12, id => draw_line(edit rng, id)), cut = List<DrawnLine>()
  for number in 0..8 {
    history.play(lines, number)
    for index in 1..lines.size { nights.increment((lines[index - 1].id, lines[index].id)) }

    before = copy lines
    draw_edit(edit rng, edit lines, edit cut, 12 + 2 * number)

    // A move that leaves the same cues in the same order has only traded their plans.
    if before.map(line => (line.cue, line.is_principal))
        == lines.map(line => (line.cue, line.is_principal)) {
      for index, line in before { lines[index].id = line.id }
    }

    sheet = sheet_with(lines)
    places = List
      .filled_by(sheet.places.size, place => Size(place))
      .filter(place => sheet.places[place].branch?.version != "other")
    normals = history.normals(sheet)
    for index in 1..lines.size {
      learned = normals.get((places[index - 1], places[index]))
      expect learned?.nights == nights.get((lines[index - 1].id, lines[index].id))
      if learned is some(normal) { expect normal.typical == 1s * (10 + lines[index].id) }
    }
  }
}

test "whatever the plans are changed to, and whatever was cut before, no timing moves" (seed: u32) {
  var rng = random.new(seed), history = History.new()
  var lines = List.filled_by(14, id => {
    DrawnLine { ..draw_line(edit rng, id), is_principal: rng.below(4) == 0 }
  })

  for number in 0..4 {
    history.play(lines, number)
    normals = history.normals(sheet_with(lines))
    for edit line in lines {
      if rng.below(3) > 0 { line.planned = 10 + rng.below(4) }
    }

    expect history.normals(sheet_with(lines)) == normals
    _ = lines.remove(rng.below(lines.size))
  }
}

test "in any edit, a use that stays keeps its timings, and one that comes back gets its own" (
  seed: u32,
) {
  var rng = random.new(seed), history = History.new(), nights = Map<(Int, Int), Int>()
  whole = List.filled_by(13, id => {
    DrawnLine { id, cue: if id % 2 == 1 { "BELL" } else { "C{id}" }, planned: 10 + id }
  })

  cut = whole.filter(line => line.cue == "BELL" and rng.below(2) == 0)
  for number, lines in [whole, whole.filter(line => not cut.has(line))] {
    history.play(lines, number)
    for index in 1..lines.size { nights.increment((lines[index - 1].id, lines[index].id)) }
  }

  // A line that stayed may take the plan of one that was cut, or else be cut itself.
  var edited = List<DrawnLine>()
  for line in whole {
    if line.cue == "BELL" and rng.below(4) == 0 { continue }
    is_replanned = not cut.has(line) and rng.below(2) == 0
    planned = if is_replanned { rng.choice(cut)?.planned else 99 } else { line.planned }
    edited.push(DrawnLine { ..line, planned })
  }

  normals = history.normals(sheet_with(edited + [DrawnLine { id: 13, cue: "NEW", planned: 5 }]))
  for index in 1..edited.size {
    learned = normals.get((index - 1, index))
    expect learned?.nights == nights.get((edited[index - 1].id, edited[index].id))
    if learned is some(normal) { expect normal.typical == 1s * (10 + edited[index].id) }
  }
}

test "a cue that's used once keeps its timings if it's both moved and replanned" {
  history = history_of("A B C D E", ["A B:11 C:12 D:13 E:14"])
  expect history.summary("D:0 E A B C") == "0-1:14s*1 2-3:11s*1 3-4:12s*1"
}

test "versions keep their own timings if they're renamed, reordered or replanned" {
  history = history_of("A version=x B version=y B:20 end", ["A B:11", "A B:21"])
  expect history.summary("A version=p B version=q B:20 end") == "0-1:11s*1 0-2:21s*1"
  expect history.summary("A version=y B:20 version=x B end") == "0-1:21s*1 0-2:11s*1"
  expect history.summary("A version=x B:20 version=y B:30 end") == "0-1:11s*1 0-2:21s*1"
}

test "a new use of some cues doesn't take the timings of one that was cut" {
  history = history_of("A FLASH BANG:1 B FLASH BANG:5 C", ["A FLASH BANG:1 B FLASH BANG:5 C"])
  expect history.summary("A B FLASH BANG:5 C FLASH BANG:9") == "1-2:10s*1 2-3:5s*1 3-4:10s*1"
}

test "a cut line that comes back is known again, though its cue was used in between" {
  var history = history_of("A B C", ["A B:11 C:12"])
  history.learn(sheet_of("A C"), night_of("A C"), 1)
  history.learn(sheet_of("A C B:20"), night_of("A C B:20"), 2)
  expect history.summary("A B C B:20") == "0-1:11s*1 1-2:12s*1 2-3:20s*1"
}

test "timings that were saved with no register are still found" {
  var history = History.new()
  history.add(("LX A 0 ", "LX A 1 "), Sample { night: 0, length: 11s })
  history.add(("LX A 1 ", "LX A 0 other"), Sample { night: 0, length: 12s })
  expect history.summary("A A version=usual A version=other A end") == "0-1:11s*1 1-3:12s*1"
}
