import ./samples { night_of, sheet_of }

fn history_of(sheet_outline: Str, nights: [Str]) -> History {
  var history = History.new()
  for number, night in nights {
    history.learn(sheet_of(sheet_outline), night_of(night), number)
  }

  history
}

// Gives each gap's places, its typical length and the number of nights behind that.
fn History.summary(self, sheet_outline: Str) -> Text {
  @normals(sheet_of(sheet_outline))
    .map(((from, to), learned) => "{from}-{to}:{learned.typical}*{learned.nights}")
    .join(" ")
}

test "a night counts once for a gap, by its last playing" {
  expect history_of("A B C", ["A B:11 A B:12 C"]).summary("A B C") == "0-1:12s*1 1-2:10s*1"
}

test "only the last twenty nights of each gap count" {
  sheet = "A version=usual B version=other X end"
  history = history_of(sheet, ["A X:7"] + List.filled(30, "A B:11") + List.filled(11, "A B:12"))
  expect history.summary(sheet) == "0-1:12s*20 0-2:7s*1"
}

test "the same cues are learned apart in each version, and at each use" {
  sheet = "version=usual A B version=slow A B:30 end A B:50"
  history = history_of(sheet, ["A B:11 A B:51", "A B:31 A B:53"])
  expect history.summary(sheet) == "0-1:11s*1 2-3:31s*1 1-4:10s*1 3-4:10s*1 4-5:52s*2"
}

test "adding a cue to the sheet only loses the gap that it splits" {
  expect history_of("A B C", ["A B:11 C:12"]).summary("A NEW B C") == "2-3:12s*1"
}

test "cutting one use of a cue doesn't give its timings to another" {
  history = history_of("A FLASH BANG:1 B FLASH BANG:5 C", ["A FLASH BANG:1 B FLASH BANG:5 C"])
  expect history.summary("A B FLASH BANG:5 C") == "1-2:10s*1 2-3:5s*1 3-4:10s*1"
}

test "giving a passage an understudy keeps what was learned of the principal" {
  history = history_of("A B C D", ["A B:11 C:12 D:13"])
  expect history.summary("A version=principal B C version=understudy B X end D")
    == "0-1:11s*1 1-2:12s*1 2-5:13s*1"
}

test "a night can be forgotten" {
  var history = history_of("A B C", ["A B:11", "A B:15 C"])
  history.forget(1)
  expect history.summary("A B C") == "0-1:11s*1"
}
