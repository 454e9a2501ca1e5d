// These tests run the real main on a simulated network, disk and clock.
import tasks
import time
import server/scenarios {
  checkpoint, close, kill, move_clock, power_loss, remove_file, send_sigterm, set_disk_fault, start,
  udp_connect_to, write_bytes, write_file,
}
import ./span

with scenarios

// ## Running the server, and talking to it

// Runs the server with `show`, in a time zone that's an hour ahead of UTC.
fn with_server(scenario: fn()) { with_show(show, scenario, "CET-1") }

// A sheet's lines may have commas between them.
fn with_show(sheet: Str, scenario: fn(), time_zone: Str = "UTC0") {
  scenarios.run(
    main,
    settings: [
      "TZ={time_zone}",
      "--sheet",
      "show.cues",
      "--desks",
      "127.0.0.1:9000",
      "--managers",
      "127.0.0.1:8090",
    ],
    files: [("show.cues", sheet.replace(",", "\n"))],
    scenario,
  )
}

// The manager connects again afterward.
fn restart_with(sheet: Str) {
  send_sigterm()
  close("manager")
  write_file("show.cues", sheet.replace(",", "\n"))
  start([])
}

// Sends a command on the named connection, which stays open. Returns the reply, which is empty if
// there wasn't one.
fn ask(command: Str, connection: Str = "manager") -> Text {
  write_bytes(connection, "{command}\n", 10s).bytes().utf8_lossy().trim_end()
}

// Returns the lines of a reply, with each of tonight's times in UTC as a time of day.
fn lines_of(command: Str, connection: Str = "manager") -> List<Text> {
  reply = ask(command, connection).replace("2020-01-31T", "").replace("+00:00", "")
  lines = reply.lines()
  expect lines[0] == "OK {lines.size - 1}"
  lines[1..].map(line => "{line}")
}

// Sends a datagram from the named desk, and returns the answer, which is empty if there wasn't one.
fn send(datagram: Str, desk: Str = "desk") -> Text {
  udp_connect_to(desk, 9000)
  write_bytes(desk, datagram, 2s).bytes().utf8_lossy()
}

// ## Playing a night

// Tonight is Friday the 31st, and every night begins at 19:30.
fn curtain_up(days_later: Int = 0) -> Moment {
  time.Date { year: 2020, month: 1, day: 31 }.start_of_day() + 19.5h + 24h * days_later
}

// Takes the server this far into tonight's show. Until then, that's years in its past.
fn set_clock(elapsed: Duration) { move_clock(curtain_up() + elapsed - Clock.now()) }

// Reports firings such as "LX 1 0, SQ 1 7.5, LX 2 +10". Each is that many seconds after curtain up,
// or with a + after the one before.
fn fire(firings: Str, days_later: Int = 0) {
  var elapsed = 0s
  for firing in firings.split(',') {
    [desk, number, seconds] = firing.words().list() else panic("bad firing {firing}")
    length = span.parse(seconds.trim_prefix("+")) else panic("bad time in {firing}")
    elapsed = if seconds.starts_with("+") { elapsed + length } else { length }
    expect send("FIRED {desk} {number} {curtain_up(days_later) + elapsed}").starts_with("OK ")
  }
}

// Opens a night, and reports its firings.
fn play(firings: Str, name: Str = "friday", days_later: Int = 0) {
  expect ask("OPEN {name} {curtain_up(days_later)}") == "OK 0"
  fire(firings, days_later)
}

// Plays and closes some earlier nights. The first of all is night-1, on the 1st, and so on.
fn close_nights(count: Int, firings: Str) {
  for _ in 0..count {
    day = ask("NIGHTS").lines().size
    play(firings, "night-{day}", days_later: day - 31)
    expect ask("CLOSE") == "OK 0"
  }
}

// ## Shows that several sections use

const show = """
  scene Storm
  LX 1 0 House out
  SQ 1 10 Thunder
  FLY 1 5 Gauze out
  scene Harbour
  LX 2 1:00 Dawn
  SQ 2 20 Gulls
  LX 3 2:00 Blackout
  """

// Returns the firings of `show`. `dawn` is the gap before LX 2, where the actors set the pace.
fn show_with(dawn: Int, gulls: Int = 20) -> Text {
  "LX 1 0, SQ 1 +10, FLY 1 +5, LX 2 +{dawn}, SQ 2 +{gulls}, LX 3 +120"
}

const show_in_acts = """
  act One
  scene Opening
  LX 1 0
  LX 2 20
  scene Song
  LX 3 30
  LX 4 10
  LX 5 10
  LX 6 10
  LX 7 10
  act Interval
  scene Drinks
  LX 8 10
  act Two
  scene Duet
  LX 9 15:00
  version principal
    SQ 1 40
  version understudy
    SQ 1u 25
  end
  LX 10 20
  scene Finale
  SQ 2 0
  LX 11 60
  """

fn show_without(words: [Str]) -> Text {
  show_in_acts.lines().filter(line => not words.has(line.cut(' ').0)).join("\n")
}

// The principal's show by the plan, in pieces and whole.
const opening = "LX 1 0, LX 2 +20, LX 3 +30"
const song = "LX 4 +10, LX 5 +10, LX 6 +10, LX 7 +10"
const act_two = "LX 9 +900, SQ 1 +40, LX 10 +20, SQ 2 +0, LX 11 +60"
const plan: Text = "{opening}, {song}, LX 8 +10, {act_two}"

const one_song = """
  scene Song
  LX 1 0
  SQ 1 10
  LX 2 10
  LX 3 10
  SQ 2 10
  LX 4 10
  """

const song_on_time = "LX 1 0, SQ 1 10, LX 2 20, LX 3 30, SQ 2 40, LX 4 50"

// ## Starting and stopping the server

test "the server won't start with a bad sheet, and says which line is wrong" {
  with_server(() => {
    send_sigterm()
    write_file("show.cues", "LX 1 0\nLX 2 soon\n")
    since = checkpoint()
    start([])
    expect since.exit_codes() == [2] and since.was_logged("line 2: a gap has to look like")
  })
}

test "a sheet that's missing is a bad option too" {
  with_server(() => {
    send_sigterm()
    remove_file("show.cues")
    since = checkpoint()
    start([])
    expect since.exit_codes() == [2] and since.was_logged("--sheet")
  })
}

test "the server won't start with an act inside a choice" {
  with_show(show_in_acts, () => {
    send_sigterm()
    write_file("show.cues", show_in_acts.replace("understudy", "understudy\nact Three"))
    since = checkpoint()
    start([])
    expect since.exit_codes() == [2] and since.was_logged("line 20: an act can't begin")
  })
}

test "a shutdown doesn't wait for an idle manager" {
  with_server(() => {
    expect ask("OPEN friday") == "OK 0"
    since = checkpoint()
    send_sigterm()
    expect since.exit_codes() == [0] and checkpoint().at - since.at < 1000
  })
}

// ## The desks' reports

test "a desk's report is answered, and counts once however often it's sent" {
  with_server(() => {
    expect send("FIRED LX 1 2020-01-01T19:30:00Z") == "IDLE LX 1 2020-01-01T19:30:00Z"
    expect ask("OPEN friday 2020-01-01T19:00:00Z") == "OK 0"
    for _ in 0..2 {
      expect send("FIRED SQ 1 2020-01-01T20:30:10+01:00\n") == "OK SQ 1 2020-01-01T20:30:10+01:00\n"
      expect send("FIRED LX 1 2020-01-01T19:30:00Z") == "OK LX 1 2020-01-01T19:30:00Z"
    }

    expect ask("FIRINGS") == """
      OK 2
      matched 2020-01-01T20:30:00+01:00 LX 1 (Storm: House out)
      matched 2020-01-01T20:30:10+01:00 SQ 1 (Storm: Thunder)
      """
  })
}

test "a bad report is refused, and a datagram that isn't a report gets no answer" {
  with_server(() => {
    expect ask("OPEN friday") == "OK 0"
    for fields in ["LX 1", "LX 1 tonight", "LX \u{1b}[2J 2020-01-01T19:30:00Z"] {
      expect send("FIRED {fields}") == "BAD {fields}"
    }

    expect send("OK LX 1 2020-01-01T19:30:00Z") == ""
    expect send("FIRED LX 1 2020-01-01T19:30:00Z".pad_end(257)) == ""
    expect ask("FIRINGS") == "OK 0"
  })
}

test "desks that report at once are all heard" {
  with_server(() => {
    expect ask("OPEN friday") == "OK 0"
    answers = simulate(only: [], () => {
      tasks.map_index(4, i => send("FIRED LX {i / 2} 2020-01-01T19:30:00Z", "desk-{i}"))
    })

    expect answers.all(answer => answer.starts_with("OK "))
    expect ask("FIRINGS").starts_with("OK 2\n")
  })
}

test "whatever fails, an acknowledged firing is kept, and sending it again adds nothing" {
  with_server(() => {
    expect ask("OPEN friday") == "OK 0"
    answer = simulate(() => send("FIRED LX 1 2020-01-01T19:30:00Z"))
    if answer.starts_with("OK ") { expect ask("FIRINGS", "reader").starts_with("OK 1\n") }

    expect send("FIRED LX 1 2020-01-01T19:30:00Z", "again").starts_with("OK ")
    power_loss()
    start([])
    expect ask("FIRINGS", "later").starts_with("OK 1\n")
  })
}

// Counts the lines of a reply that list a firing of this cue.
fn times_listed(reply: Str, cue: Str) -> Int {
  reply.lines().count(line => line.contains(" {cue} "))
}

test "whatever fails while desks report at once, each acknowledged firing counts once" {
  with_server(() => {
    expect ask("OPEN friday {curtain_up()}") == "OK 0"
    cues: List<Text> = ["LX 1", "SQ 1", "FLY 1"]
    reports = List.filled_by(3, i => "FIRED {cues[i]} {curtain_up() + 10s * i}")

    // The first report is sent twice at once.
    answers = simulate(() => tasks.map_index(4, i => send(reports[i % 3], "desk-{i}")))
    power_loss()
    start([])
    kept = ask("FIRINGS", "reader")
    for i, answer in answers {
      expect times_listed(kept, cues[i % 3]) <= 1
      if answer.starts_with("OK ") { expect times_listed(kept, cues[i % 3]) == 1 }
    }

    for report in reports.reversed() { expect send(report, "again").starts_with("OK ") }
    expect ask("CLOSE", "reader") == "OK 0"
    expect ask("REPORT friday", "reader").lines()[2..]
      == ["firings 3, with 0 unmatched and 0 out of step", "reached FLY 1 (Storm: Gauze out)"]
  })
}

test "a firing that can't be saved isn't acknowledged" {
  with_server(() => {
    expect ask("OPEN friday") == "OK 0"
    set_disk_fault(:full)
    expect send("FIRED LX 1 2020-01-01T19:30:00Z") == "RETRY LX 1 2020-01-01T19:30:00Z"
    expect ask("FIRINGS") == "OK 0"
  })
}

test "a firing that races the close is in the report if it was acknowledged, and else it isn't" {
  with_server(() => {
    expect ask("OPEN friday {curtain_up()}") == "OK 0"
    (answer, reply) = simulate(
      only: [],
      () => tasks.all(() => send("FIRED LX 1 {curtain_up()}"), () => ask("CLOSE")),
    )
    expect reply == "OK 0"
    firings = if answer.starts_with("OK ") { 1 } else { 0 }
    expect ask("REPORT friday").contains("\nfirings {firings},")
  })
}

test "a report that's sent again isn't listed in the next night, and is in the one after that" {
  with_server(() => {
    play("LX 1 0")
    expect ask("CLOSE") == "OK 0"
    expect ask("OPEN saturday {curtain_up(1)}") == "OK 0"
    fire("LX 1 0")
    expect ask("FIRINGS") == "OK 0"
    expect ask("CLOSE") == "OK 0"
    expect ask("OPEN sunday {curtain_up(2)}") == "OK 0"
    fire("LX 1 0")
    expect ask("FIRINGS") == "OK 1\nunmatched 2020-01-31T20:30:00+01:00 LX 1 before_opening"
    expect ask("REPORT friday").contains("\nfirings 1, with 0 unmatched ")
  })
}

test "a report that comes again after its night has closed counts once, until that's forgotten" {
  with_show("LX 1 0, LX 2 10", () => {
    set_clock(100s)
    expect ask("OPEN a -3:20") == "OK 0"
    fire("LX 1 0, LX 2 10")
    expect ask("CLOSE") == "OK 0"
    report = ask("REPORT a")
    power_loss()
    start([])

    fire("LX 2 10")
    expect send("FIRED LX 2 {curtain_up() + 11s}").starts_with("IDLE ")
    expect ask("OPEN b -5:00", "later") == "OK 0"
    fire("LX 1 0, LX 2 10")
    expect ask("REPORT", "later").contains("\nfirings 0,")

    expect ask("FORGET a", "later") == "OK 0"
    fire("LX 1 0, LX 2 10")
    expect ask("REPORT", "later").contains("\nfirings 2, with 0 unmatched ")
    expect ask("CLOSE", "later") == "OK 0"
    expect ask("NORMALS", "later") == "OK 1\nloose LX 2 comes 10.00s after LX 1, over 1 night"
    expect ask("REPORT a", "later") == report
  })
}

test "whatever fails, a report that races the close and the next opening counts once" {
  with_server(() => {
    play("LX 1 0")
    (answer, _) = simulate(
      () => tasks.all(
        () => send("FIRED LX 1 {curtain_up()}", "again"),
        () => [ask("CLOSE"), ask("OPEN saturday {curtain_up()}")],
      )
    )
    expect not answer.starts_with("IDLE ")

    power_loss()
    start([])
    if not ask("NIGHTS", "later").contains("saturday") {
      _ = ask("CLOSE", "later")
      expect ask("OPEN saturday {curtain_up()}", "later") == "OK 0"
    }

    expect send("FIRED LX 1 {curtain_up()}", "last").starts_with("OK ")
    expect ask("REPORT friday", "later").contains("\nfirings 1,")
    expect ask("REPORT saturday", "later").contains("\nfirings 0,")
  })
}

// ## The managers' commands

test "a line that isn't a command closes the connection, and the lines after it aren't run" {
  with_server(() => {
    reply = write_bytes("stranger", "HELLO\nOPEN friday\n", 1s)
    expect reply.bytes() == "ERR unknown that isn't a command\n" and reply.is_closed()
    expect ask("OPEN friday") == "OK 0"
  })
}

test "a blank line is ignored" {
  with_server(() => { expect ask("\r\n \nNIGHTS\r") == "OK 0" })
}

test "a night's name stays taken after a power failure" {
  with_server(() => {
    expect ask("OPEN friday") == "OK 0"
    expect ask("CLOSE") == "OK 0"
    power_loss()
    start([])
    expect ask("OPEN friday", "later").starts_with("ERR name_taken ")
  })
}

test "when managers open a night at once, only one succeeds" {
  with_server(() => {
    replies = simulate(only: [], () => tasks.map_index(3, i => ask("OPEN friday", "manager-{i}")))
    expect replies.count(reply => reply == "OK 0") == 1
  })
}

test "a change that can't be saved is refused, and can be made later" {
  with_server(() => {
    set_disk_fault(:full)
    expect ask("OPEN friday") == "ERR not_saved try again later"
    set_disk_fault(:ok)
    expect ask("OPEN friday") == "OK 0"
  })
}

test "when managers stop the show at once, it's stopped once" {
  with_server(() => {
    expect ask("OPEN friday -10:00") == "OK 0"
    replies = simulate(only: [], () => tasks.map_index(3, i => ask("STOP", "manager-{i}")))
    expect replies.count(reply => reply == "OK 0") == 1
    expect ask("RESUME") == "OK 0"
    expect ask("RESUME").starts_with("ERR running ")
    expect ask("STOP -9:00 -8:00") == "OK 0"
  })
}

// ## Following the show

test "WHERE follows the show, through a stop and a restart of the server" {
  with_server(() => {
    expect ask("WHERE").starts_with("ERR no_night ")
    expect ask("OPEN friday {curtain_up()}") == "OK 0"
    expect ask("WHERE")
      .starts_with("OK 4\nshow waiting\nnext LX 1 (Storm: House out)\nremaining 0:03:35\nfinish ")
    fire("SQ 1 10, LX 1 0")
    expect ask("WHERE").starts_with(
      "OK 5\nshow running\nat SQ 1 (Storm: Thunder)\nnext FLY 1 (Storm: Gauze out)\nremaining 0:03:20\nfinish "
    )

    expect ask("STOP {curtain_up() + 12s}") == "OK 0"
    kill()
    start([])
    expect ask("WHERE", "later").contains("show stopped\nat SQ 1 ")
    expect ask("RESUME {curtain_up() + 5m}", "later") == "OK 0"
    fire("LX 3 6:00")
    expect ask("WHERE", "later")
      == "OK 3\nshow finished\nat LX 3 (Harbour: Blackout)\nfinish 2020-01-31T20:36:00+01:00"
  })
}

test "desks that are reset under a stop don't take the show back to its top" {
  with_show("LX 1 0, LX 2 10, LX 3 10", () => {
    play("LX 1 0, LX 2 10, LX 3 20")
    expect ask("STOP {curtain_up() + 100s}") == "OK 0"
    fire("LX 1 110, LX 2 112")
    expect ask("RESUME {curtain_up() + 160s}") == "OK 0"
    expect ask("CLOSE") == "OK 0"
    expect lines_of("TIMES friday").last() == "show 19:30:00 ran 0:00:20, expected 0:00:20"
    expect lines_of("REPORT friday")[1..] == [
      "firings 5, with 2 unmatched and 0 out of step",
      "stopped 19:31:40 for 0:01:00",
      "reached LX 3",
      "unmatched 19:31:50 LX 1 during_stop",
      "unmatched 19:31:52 LX 2 during_stop",
    ]
  })
}

// Returns a sheet of this many LX cues, each with a gap of 30 s.
fn numbered_cues(count: Int) -> Text {
  List.filled_by(count, index => "LX {index + 1} 30").join(",")
}

test "a delayed report turns a stray into a cut" {
  with_show(numbered_cues(30), () => {
    play("LX 1 0, LX 2 30, LX 21 90")
    expect lines_of("REPORT")[2..] == ["reached LX 2", "unmatched 19:31:30 LX 21 out_of_place"]
    fire("LX 20 60")
    expect lines_of("REPORT")[1..] == [
      "firings 4, with 0 unmatched and 0 out of step",
      "skipped LX 3 through LX 19, 17 cues",
      "reached LX 21",
    ]
  })
}

test "a chase from a desk that reports whole seconds isn't a repeat" {
  with_show("LX 7 0, LX 8 10, LX 9 0.2, LX 10 0.2, LX 11 0.2, LX 12 10, LX 13 10", () => {
    play("LX 7 0, LX 8 10, LX 9 10, LX 10 10, LX 11 10, LX 12 20, LX 13 30")
    expect lines_of("REPORT")[1..]
      == ["firings 7, with 0 unmatched and 0 out of step", "reached LX 13"]
  })
}

// Returns LX cues from `first` to `last`, 30 s apart from the second `from`.
fn by_the_plan(first: Int, last: Int, from: Int) -> Text {
  List.filled_by(last - first + 1, index => "LX {first + index} {from + 30 * index}").join(",")
}

// The cue fires 131 more times after the second `from`, 0.1 s apart.
fn chatter(cue: Str, from: Int) -> Text { "{cue} {from}.1" + ", {cue} +0.1".repeat(130) }

fn chatter_lines(cue: Str, from: Int) -> List<Text> {
  List.filled_by(131, index => {
    "unmatched {span.clock(19.5h + 1s * from + 100ms * (index + 1))} {cue} fired_again"
  })
}

test "a cut is followed after a desk has chattered" {
  with_show(numbered_cues(60), () => {
    play("{by_the_plan(1, 10, 0)}, {chatter("LX 10", 270)}, {by_the_plan(41, 60, 300)}")
    lines = lines_of("REPORT")
    expect lines[1..4] == [
      "firings 161, with 131 unmatched and 0 out of step",
      "skipped LX 11 through LX 40, 30 cues",
      "reached LX 60",
    ]
    expect lines[4..] == chatter_lines("LX 10", 270)
    expect lines_of("WHERE")[0] == "show finished"
  })
}

test "a repeat is followed after a desk has chattered" {
  with_show(numbered_cues(60), () => {
    play("{by_the_plan(1, 30, 0)}, {chatter("LX 30", 870)}, {by_the_plan(10, 19, 900)}")
    lines = lines_of("REPORT")
    expect lines[1..4] == [
      "firings 171, with 131 unmatched and 0 out of step",
      "repeated 19:45:00 from LX 10, after LX 30",
      "reached LX 19",
    ]
    expect lines[4..] == chatter_lines("LX 30", 870)
  })
}

// ## Cues on one GO

const show_with_calls = """
  LX 1 0
  LX 2 10
  LX 3 10
  SQ 3 0
  LX 4 10
  LX 5 10
  SQ 5 0
  FLY 5 0
  AUTO 5 0
  LX 6 10
  LX 7 10
  SQ 7 0
  FLY 7 0
  AUTO 7 0
  """

const in_order = "LX SQ FLY AUTO"
const mixed = "FLY AUTO LX SQ"

// Returns a GO that's given at this second. Its desks fire the same number, 0.02 s apart.
fn go(number: Int, second: Int, desks: Str) -> Text {
  names = desks.words().list()
  "{names[0]} {number} {second}" + names[1..].map(desk => ", {desk} {number} +0.02").join("")
}

fn calls_with(fifth: Str, seventh: Str) -> Text {
  first_half = "LX 1 0, LX 2 10, {go(3, 20, "LX SQ")}, LX 4 30"
  "{first_half}, {go(5, 40, fifth)}, LX 6 50, {go(7, 60, seventh)}"
}

test "a GO whose desks are mixed isn't a repeat, and all of its gaps are learned" {
  with_show(show_with_calls, () => {
    play(calls_with(fifth: mixed, seventh: in_order))
    expect lines_of("REPORT")[1..]
      == ["firings 14, with 0 unmatched and 0 out of step", "reached AUTO 7"]
    expect ask("CLOSE") == "OK 0"
    normals = ask("NORMALS")
    expect normals.starts_with("OK 13\n") and normals.contains(" FLY 5 comes -0.06s after SQ 5,")
  })
}

test "a last GO whose desks are mixed finishes the show" {
  with_show(show_with_calls, () => {
    play(calls_with(fifth: in_order, seventh: mixed))
    expect lines_of("REPORT")[1..]
      == ["firings 14, with 0 unmatched and 0 out of step", "reached AUTO 7"]
    expect ask("WHERE") == "OK 3\nshow finished\nat AUTO 7\nfinish 2020-01-31T19:31:00+00:00"
  })
}

test "a GO that's taken again after a stop is a repeat, though sound was ahead both times" {
  with_show(show_with_calls, () => {
    play("LX 1 0, LX 2 10, {go(3, 20, "SQ LX")}, {go(3, 330, "SQ LX")}, LX 4 340")
    fire("{go(5, 350, in_order)}, LX 6 360, {go(7, 370, in_order)}")
    expect ask("STOP {curtain_up() + 25s} {curtain_up() + 325s}") == "OK 0"
    expect lines_of("REPORT")[1..] == [
      "firings 16, with 0 unmatched and 0 out of step",
      "stopped 19:30:25 for 0:05:00",
      "repeated 19:35:30 from LX 3, after SQ 3",
      "reached AUTO 7",
    ]
  })
}

test "a passage with a mixed GO in it is repeated once, from its first cue" {
  with_show(show_with_calls, () => {
    play("LX 1 0, LX 2 10, {go(3, 20, "LX SQ")}, LX 4 30, {go(5, 40, mixed)}")
    fire("LX 4 50, {go(5, 60, mixed)}, LX 6 70, {go(7, 80, in_order)}")
    expect lines_of("REPORT")[1..] == [
      "firings 19, with 0 unmatched and 0 out of step",
      "repeated 19:30:50 from LX 4, after AUTO 5",
      "reached AUTO 7",
    ]
  })
}

test "a cue that fires once more after a mixed GO is listed, and isn't a repeat" {
  with_show(show_with_calls, () => {
    play(calls_with(fifth: mixed, seventh: in_order))
    fire("SQ 5 43")
    expect lines_of("REPORT")[1..] == [
      "firings 15, with 1 unmatched and 0 out of step",
      "reached AUTO 7",
      "unmatched 19:30:43 SQ 5 fired_again",
    ]
  })
}

test "a cue that's missing from a mixed GO is skipped" {
  with_show(show_with_calls, () => {
    play(calls_with(fifth: "FLY AUTO LX", seventh: in_order))
    expect lines_of("REPORT")[1..]
      == ["firings 13, with 0 unmatched and 0 out of step", "skipped SQ 5", "reached AUTO 7"]
  })
}

test "a call of eight may fire in reverse" {
  call = List.filled_by(8, desk => "D{desk} 5 {if desk == 0 { 10 } else { 0 }}").join("\n")
  with_show("LX 1 0, LX 2 10, {call}, LX 6 10, LX 7 10", () => {
    play("LX 1 0, LX 2 10, {go(5, 20, "D7 D6 D5 D4 D3 D2 D1 D0")}, LX 6 30, LX 7 40")
    expect lines_of("REPORT")[1..]
      == ["firings 12, with 0 unmatched and 0 out of step", "reached LX 7"]
  })
}

// ## Versions, by their cues

const show_with_understudy = """
  LX 1 0
  version principal
    SQ 1 10
  version understudy
    SQ 1u 10
  end
  LX 2 10
  version principal
    LX 3 10
    SQ 2 60
  version understudy
    LX 3 10
    SQ 2u 30
  end
  LX 4 10
  version principal
    SQ 3 5:00
  version understudy
    SQ 3u 2:00
  end
  LX 5 10
  """

test "a cue that both versions share goes to whoever is on" {
  (cue, places, finish) = each(
    ("SQ 1u", "\nat LX 3 (understudy)\nnext SQ 2u (understudy)\n", "19:33:20"),
    ("SQ 1", "\nat LX 3 (principal)\nnext SQ 2 (principal)\n", "19:36:50"),
  )
  with_show(show_with_understudy, () => {
    set_clock(30s)
    play("LX 1 0, {cue} 10, LX 2 20, LX 3 30")
    reply = ask("WHERE")
    expect reply.contains(places) and reply.ends_with("\nfinish 2020-01-31T{finish}+00:00")
  })
}

test "a lost report doesn't send the understudy home" {
  with_show(show_with_understudy, () => {
    play("LX 1 0, SQ 1u 10, LX 2 20, LX 3 30, LX 4 70")
    expect lines_of("REPORT")[1..] == [
      "firings 5, with 0 unmatched and 0 out of step",
      "version understudy in place of principal, at choice 1",
      "version understudy in place of principal, at choice 2",
      "skipped SQ 2u (understudy)",
      "reached LX 4",
    ]
    expect ask("FIRINGS").contains(" LX 3 (understudy)\n")
    expect ask("WHERE").contains("\nnext SQ 3u (understudy)\n")
  })
}

test "the principal's own cue brings them back" {
  with_show(show_with_understudy, () => {
    play("LX 1 0, SQ 1u 10, LX 2 20, LX 3 30, SQ 2 90, LX 4 100")
    expect lines_of("REPORT")[1..] == [
      "firings 6, with 0 unmatched and 0 out of step",
      "version understudy in place of principal, at choice 1",
      "reached LX 4",
    ]
    expect ask("WHERE").contains("\nnext SQ 3 (principal)\n")
  })
}

test "a gap that's nearer the principal's is still the understudy's, and is learned as theirs" {
  with_show(show_with_understudy.replace("SQ 2u 30", "SQ 2 56"), () => {
    play("LX 1 0, SQ 1u 10, LX 2 20, LX 3 30, SQ 2 89, LX 4 99")
    expect lines_of("REPORT")[1..] == [
      "firings 6, with 0 unmatched and 0 out of step",
      "version understudy in place of principal, at choice 1",
      "version understudy in place of principal, at choice 2",
      "reached LX 4",
    ]
    expect ask("WHERE").contains("\nnext SQ 3u (understudy)\n")
    expect ask("CLOSE") == "OK 0"
    normals = ask("NORMALS")
    expect normals.contains(" SQ 2 (understudy) comes 59.00s ")
      and not normals.contains("principal")
  })
}

test "an understudy's own cue shows that they're on, though it's late or early" {
  sheet = """
    LX 1 0, LX 2 20, version principal, SQ 1 2, LX 3 2, version understudy, SQ 1u 2, LX 3 2, end
    LX 4 20, version principal, LX 5 60, version understudy, LX 5u 3:00, end
    """
  with_show(sheet, () => {
    set_clock(44s)
    play("LX 1 0, LX 2 20, LX 3 24, SQ 1u {each(25, 19)}, LX 4 44")
    expect lines_of("REPORT")[1..] == [
      "firings 5, with 0 unmatched and 0 out of step",
      "version understudy in place of principal, at choice 1",
      "reached LX 4",
    ]

    // The reports took a moment to send.
    expect lines_of("WHERE")[2..4] == ["next LX 5u (understudy)", "remaining 0:02:59"]
  })
}

test "the principal's own cue is listed as early or late, and no understudy is reported" {
  (second, slip) = each(
    (21, "early 19:30:21 SQ 1 (principal) came -1.00s after LX 3, usually 2.00s"),
    (45, "late 19:30:45 SQ 1 (principal) came 23.00s after LX 3, usually 2.00s"),
  )
  sheet = """
    LX 1 0, LX 2 20, version principal, LX 3 2, SQ 1 2, version understudy, LX 3 2, end, LX 4 20
    """
  with_show(sheet, () => {
    close_nights(5, "LX 1 0, LX 2 20, LX 3 22, SQ 1 24, LX 4 44")
    close_nights(5, "LX 1 0, LX 2 20, LX 3 22, LX 4 42")
    play("LX 1 0, LX 2 20, SQ 1 {second}, LX 3 22, LX 4 44")
    expect lines_of("REPORT")[1..]
      == ["firings 5, with 0 unmatched and 1 out of step", slip, "reached LX 4"]
  })
}

const show_with_knocks = """
  LX 1 0, version principal, SQ 1 10, version understudy, SQ 1u 10, end
  LX 2 10, version principal, SQ knock 10, SQ knock 2, version understudy, SQ knock 10, end
  LX 3 10, version principal, LX 4 10, version understudy, LX 4u 10, end
  """

test "an understudy stays on through a cue that fits both versions" {
  with_show(show_with_knocks, () => {
    play("LX 1 0, SQ 1u 10, LX 2 20, SQ knock 30, LX 3 42")
    expect lines_of("REPORT")[1..] == [
      "firings 5, with 0 unmatched and 0 out of step",
      "version understudy in place of principal, at choice 1",
      "version understudy in place of principal, at choice 2",
      "reached LX 3",
    ]
    expect lines_of("WHERE").has("next LX 4u (understudy)")
  })
}

test "an understudy gives way to a version that matches more, even of a shared cue" {
  with_show(show_with_knocks, () => {
    play("LX 1 0, SQ 1u 10, LX 2 20, SQ knock 30, SQ knock 32, LX 3 42")
    expect lines_of("REPORT")[1..] == [
      "firings 6, with 0 unmatched and 0 out of step",
      "version understudy in place of principal, at choice 1",
      "reached LX 3",
    ]
    expect lines_of("WHERE").has("next LX 4 (principal)")
  })
}

// ## Versions, by their plans

const full_or_short = """
  LX 1 0, version full, LX 2 5:00, version short, LX 2 2:00, end
  LX 3 10, version full, LX 4 10:00, version short, LX 4 4:00, end
  """

fn version_lines() -> List<Text> {
  lines_of("REPORT").filter(line => line.starts_with("version "))
}

test "the version whose plan is nearer is taken, however far off both are" {
  (second, version) = each((100, "short"), (140, "short"), (209, "short"), (210, "full"))
  with_show(full_or_short, () => {
    play("LX 1 0, LX 2 {second}, LX 3 {second + 10}")
    expect version_lines()
      == if version == "short" { ["version short in place of full, at choice 1"] } else { [] }
    expect lines_of("WHERE")[2] == "next LX 4 ({version})"
  })
}

test "a version that only the gaps chose is expected again, until a choice goes another way" {
  choices = [2, 3, 4].map(cue => "version full, LX {cue} 60, version short, LX {cue} 20, end")
  with_show("LX 1 0, {choices.join(", ")}", () => {
    play("LX 1 0, LX 2 20")
    expect lines_of("WHERE").has("next LX 3 (short)")
    fire("LX 3 80")
    expect lines_of("WHERE")[1..3] == ["at LX 3 (full)", "next LX 4 (full)"]
    expect version_lines() == ["version short in place of full, at choice 1"]
  })
}

test "a cue is judged by the timings of the version whose plan is nearer" {
  with_show(full_or_short, () => {
    close_nights(5, "LX 1 0, LX 2 300, LX 3 310, LX 4 910")
    close_nights(5, "LX 1 0, LX 2 120, LX 3 130, LX 4 370")
    play("LX 1 0, LX 2 145, LX 3 155")
    expect lines_of("REPORT")[2]
      == "late 19:32:25 LX 2 (short) came 145.00s after LX 1, usually 120.00s"
  })
}

test "plans that are under a second apart tell two versions apart" {
  (second, is_understudy) = each(("4.8", true), ("4.5", true), ("4.4", false))
  with_show("LX 1 0, version principal, LX 2 4, version understudy, LX 2 4.8, end", () => {
    close_nights(5, "LX 1 0, LX 2 4")
    play("LX 1 0, LX 2 {second}")
    expect lines_of("REPORT")[1] == "firings 2, with 0 unmatched and 0 out of step"
    expect version_lines().has("version understudy in place of principal, at choice 1")
      == is_understudy
  })
}

test "an understudy's song that goes by its plan isn't the principal's taken slow" {
  sheet = """
    scene Song, LX 1 0, version principal, LX 2 10, LX 3 10, LX 4 10
    version understudy, LX 2 10.9, LX 3 10.9, LX 4 10.9, end
    """
  with_show(sheet, () => {
    close_nights(5, "LX 1 0, LX 2 10, LX 3 20, LX 4 30")
    play("LX 1 0, LX 2 10.9, LX 3 21.8, LX 4 32.7")
    expect lines_of("REPORT")[1..] == [
      "firings 4, with 0 unmatched and 0 out of step",
      "version understudy in place of principal, at choice 1",
      "reached LX 4 (Song, understudy)",
    ]
  })
}

// ## Learning the timings

test "closed nights teach which gaps are steady, until they're forgotten" {
  with_server(() => {
    expect ask("NORMALS") == "OK 0"
    for dawn in [50, 55, 60, 65, 70] { close_nights(1, show_with(dawn)) }
    expect ask("NORMALS") == """
      OK 5
      steady SQ 1 (Storm: Thunder) comes 10.00s after LX 1, within 0.50s, over 5 nights
      steady FLY 1 (Storm: Gauze out) comes 5.00s after SQ 1, within 0.50s, over 5 nights
      loose LX 2 (Harbour: Dawn) comes 60.00s after FLY 1, over 5 nights
      steady SQ 2 (Harbour: Gulls) comes 20.00s after LX 2, within 0.50s, over 5 nights
      steady LX 3 (Harbour: Blackout) comes 120.00s after SQ 2, within 0.50s, over 5 nights
      """

    expect ask("FORGET night-9").starts_with("ERR unknown_night ")
    expect ask("FORGET night-1") == "OK 0"
    expect ask("NORMALS")
      .contains("loose LX 2 (Harbour: Dawn) comes 62.50s after FLY 1, over 4 nights")
  })
}

test "forgetting a night doesn't bring back the timing that it pushed out" {
  with_show("LX 1 0, LX 2 10", () => {
    close_nights(21, "LX 1 0, LX 2 10")
    steady = "steady LX 2 comes 10.00s after LX 1, within 0.50s"
    expect lines_of("NORMALS") == ["{steady}, over 20 nights"]
    for name in ["night-21", "night-1"] {
      expect ask("FORGET {name}") == "OK 0"
      expect lines_of("NORMALS") == ["{steady}, over 19 nights"]
    }
  })
}

test "a stop that's entered afterward keeps its time out of the normals" {
  with_server(() => {
    play(show_with(dawn: 100))
    expect ask("STOP {curtain_up() + 30s} {curtain_up() + 70s}") == "OK 0"
    expect ask("CLOSE") == "OK 0"
    normals = ask("NORMALS")
    expect normals.starts_with("OK 4\n") and not normals.contains("Dawn")
  })
}

test "whatever fails, a night is closed and learned from exactly once" {
  with_server(() => {
    play("LX 1 0, SQ 1 9")
    first_reply = simulate(() => ask("CLOSE"))

    second_reply = ask("CLOSE", "later")
    expect second_reply.starts_with("ERR no_night ")
      or (second_reply == "OK 0" and first_reply != "OK 0")
    expect ask("NORMALS", "later")
      == "OK 1\nloose SQ 1 (Storm: Thunder) comes 9.00s after LX 1, over 1 night"
  })
}

test "the finishing time uses what earlier nights taught" {
  with_server(() => {
    close_nights(1, show_with(dawn: 90))
    expect ask("OPEN saturday") == "OK 0"
    expect ask("WHERE").contains("\nremaining 0:04:05\n")
  })
}

// ## Edits to the sheet

test "a sheet that's changed during a night applies to all of it" {
  with_show("LX 1 0, LX 2 10, LX 3 10", () => {
    play("LX 1 0, SQ 1 5, LX 2 10")
    expect lines_of("REPORT").has("unmatched 19:30:05 SQ 1 not_in_sheet")
    restart_with("LX 1 0, SQ 1 5, LX 2 5, LX 3 10")
    expect lines_of("REPORT")[1] == "firings 3, with 0 unmatched and 0 out of step"
    expect ask("CLOSE") == "OK 0"
    expect lines_of("NORMALS") == [
      "loose SQ 1 comes 5.00s after LX 1, over 1 night",
      "loose LX 2 comes 5.00s after SQ 1, over 1 night",
    ]
  })
}

test "a gap that's held is learned once its plan is corrected" {
  with_show("LX 1 0, LX 2 10", () => {
    close_nights(1, "LX 1 0, LX 2 100")
    held = "held 2020-01-01T19:31:40 LX 2 came 100.00s after LX 1"
    expect lines_of("REPORT night-1").has(held) and lines_of("NORMALS").is_empty()

    restart_with("LX 1 0, LX 2 100")
    close_nights(1, "LX 1 0, LX 2 100")
    expect not lines_of("REPORT night-2").any(line => line.starts_with("held "))
    expect lines_of("NORMALS") == ["loose LX 2 comes 100.00s after LX 1, over 1 night"]
    expect lines_of("REPORT night-1").has(held)
  })
}

test "adding acts loses nothing that was learned" {
  with_show(show_without(["act"]), () => {
    play(plan)
    expect ask("CLOSE") == "OK 0"
    normals = ask("NORMALS")
    restart_with(show_in_acts)
    expect normals.starts_with("OK 12\n") and ask("NORMALS") == normals
  })
}

test "every gap keeps its timings when the plans are corrected, even if two uses trade them" {
  last = each("SQ flash 14, SQ bang 6", "SQ flash 10, SQ bang 2")
  with_show("LX 1 0, SQ flash 10, SQ bang 2, LX 2 20, SQ flash 12, SQ bang 4, LX 3 20", () => {
    close_nights(5, "LX 1 0, SQ flash 12, SQ bang 16, LX 2 36, SQ flash 50, SQ bang 56, LX 3 76")
    normals = lines_of("NORMALS")
    expect normals.count(line => line.starts_with("steady ")) == 6
    restart_with("LX 1 0, SQ flash 12, SQ bang 4, LX 2 20, {last}, LX 3 20")
    expect lines_of("NORMALS") == normals

    play("LX 1 0, SQ flash 12, SQ bang 16, LX 2 36, SQ flash 55, SQ bang 61, LX 3 81")
    expect lines_of("REPORT")[2..]
      == ["late 19:30:55 SQ flash came 19.00s after LX 2, usually 14.00s", "reached LX 3"]
  })
}

test "a use that was cut on an earlier night doesn't cost the other its timings" {
  rest = "LX 4 5, LX 5 5, LX 6 5, LX 7 5"
  edited = each(
    "LX 1 0, LX 2 20, SQ bell 10, LX 3 20, {rest}",
    "LX 1 0, {rest}, LX 2 20, SQ bell 7, LX 3 20",
    "LX 1 0, {rest}, LX 2 20, SQ bell 10, LX 3 20",
  )
  with_show("LX 1 0, SQ bell 10, LX 2 20, SQ bell 12, LX 3 20, {rest}", () => {
    ending = "LX 4 +5, LX 5 +5, LX 6 +5, LX 7 +5"
    close_nights(5, "LX 1 0, SQ bell 10, LX 2 30, SQ bell 42, LX 3 62, {ending}")
    restart_with("LX 1 0, LX 2 20, SQ bell 12, LX 3 20, {rest}")
    close_nights(1, "LX 1 0, LX 2 20, SQ bell 32, LX 3 52, {ending}")
    restart_with(edited)
    expect lines_of("NORMALS").filter(line => line.contains("bell")) == [
      "steady SQ bell comes 12.00s after LX 2, within 0.50s, over 6 nights",
      "steady LX 3 comes 20.00s after SQ bell, within 0.50s, over 6 nights",
    ]
  })
}

// ## Cues that are out of step, and a scene's pace

test "a slow scene lists no later cue, and a late cue is judged by earlier nights alone" {
  with_server(() => {
    for dawn in [50, 55, 60, 65, 70] { close_nights(1, show_with(dawn)) }
    play(show_with(dawn: 110, gulls: 23))
    report = ask("REPORT")
    expect report == """
      OK 4
      night friday opened 2020-01-31T20:30:00+01:00
      firings 6, with 0 unmatched and 1 out of step
      late 2020-01-31T20:32:28+01:00 SQ 2 (Harbour: Gulls) came 23.00s after LX 2, usually 20.00s
      reached LX 3 (Harbour: Blackout)
      """
    expect ask("REPORT friday") == report

    expect ask("CLOSE") == "OK 0"
    restart_with("LX 100 0")
    expect ask("REPORT friday") == report
    expect ask("REPORT saturday").starts_with("ERR unknown_night ")
    expect ask("NIGHTS").ends_with("\nnight friday opened 2020-01-31T20:30:00+01:00")
  })
}

// Returns the show in acts, with these gaps from LX 3 to LX 8.
fn plan_with_song(gaps: [Int]) -> Text {
  played = List.filled_by(5, index => "LX {index + 4} +{gaps[index]}")
  "{opening}, {played.join(", ")}, {act_two}"
}

test "a song that's taken slow or quick is one line" {
  (gap, word) = each((11, "slow"), (9, "quick"))
  with_show(show_in_acts, () => {
    close_nights(5, plan)
    play(plan_with_song(List.filled(5, gap)))
    expect lines_of("REPORT")[1..] == [
      "firings 13, with 0 unmatched and 0 out of step",
      "{word} 19:30:50 Song by 10%",
      "reached LX 11 (Finale)",
    ]
    expect lines_of("TIMES")[2] == "scene 19:30:50 Song ran 0:00:{5 * gap}, expected 0:00:50"
  })
}

test "a slow song doesn't bury the cue that really was late" {
  with_show(show_in_acts, () => {
    close_nights(5, plan)
    play(plan_with_song([11, 13, 9, 11, 11]))
    expect lines_of("REPORT")[1..] == [
      "firings 13, with 0 unmatched and 1 out of step",
      "late 19:31:14 LX 5 (Song) came 13.00s after LX 4, usually 10.00s",
      "slow 19:30:50 Song by 10%",
      "reached LX 11 (Finale)",
    ]
  })
}

test "late cues that no one pace explains are all listed" {
  with_show(show_in_acts, () => {
    close_nights(5, plan)
    play(plan_with_song([12, 15, 19, 10, 10]))
    expect lines_of("REPORT")[1..] == [
      "firings 13, with 0 unmatched and 3 out of step",
      "late 19:31:02 LX 4 (Song) came 12.00s after LX 3, usually 10.00s",
      "late 19:31:17 LX 5 (Song) came 15.00s after LX 4, usually 10.00s",
      "late 19:31:36 LX 6 (Song) came 19.00s after LX 5, usually 10.00s",
      "reached LX 11 (Finale)",
    ]
  })
}

test "a quick song doesn't hide a cue that was late" {
  with_show(one_song, () => {
    close_nights(5, song_on_time)
    play("LX 1 0, SQ 1 +9, LX 2 +9, LX 3 +12, SQ 2 +6, LX 4 +9")
    expect lines_of("REPORT")[1..] == [
      "firings 6, with 0 unmatched and 1 out of step",
      "late 19:30:30 LX 3 (Song) came 12.00s after LX 2, usually 10.00s",
      "quick 19:30:00 Song by 10%",
      "reached LX 4 (Song)",
    ]
  })
}

test "a cue that keeps its usual distance in a quick song isn't listed" {
  with_show(one_song, () => {
    close_nights(5, song_on_time)
    play("LX 1 0, SQ 1 +9, LX 2 +9, LX 3 +10, SQ 2 +9, LX 4 +9")
    expect lines_of("REPORT")[1..] == [
      "firings 6, with 0 unmatched and 0 out of step",
      "quick 19:30:00 Song by 10%",
      "reached LX 4 (Song)",
    ]
  })
}

// ## Running times

const times_by_the_plan = """
  act 19:30:00 One ran 0:01:40, expected 0:01:40
  scene 19:30:00 Opening ran 0:00:50, expected 0:00:50
  scene 19:30:50 Song ran 0:00:50, expected 0:00:50
  act 19:31:40 Interval ran 0:15:00, expected 0:15:00
  scene 19:31:40 Drinks ran 0:15:00, expected 0:15:00
  act 19:46:40 Two ran 0:02:00, expected 0:02:00
  scene 19:46:40 Duet ran 0:01:00, expected 0:01:00
  scene 19:47:40 Finale ran 0:01:00, expected 0:01:00
  show 19:30:00 ran 0:18:40, expected 0:18:40
  """

test "a night by the plan runs for as long as was expected" {
  with_show(show_in_acts, () => {
    expect ask("TIMES").starts_with("ERR no_night ")
    play(plan)
    expect lines_of("TIMES").join("\n") == times_by_the_plan
    expect ask("TIMES").ends_with("\nshow 2020-01-31T19:30:00+00:00 ran 0:18:40, expected 0:18:40")
    expect ask("TIMES friday") == ask("TIMES")
    expect ask("CLOSE") == "OK 0"
    expect lines_of("TIMES friday").join("\n") == times_by_the_plan
  })
}

test "TIMES says when the interval is due, which slides once a cue is overdue" {
  (elapsed, delay) = each((65s, 0s), (90s, 20s))
  with_show(show_in_acts, () => {
    set_clock(elapsed)
    play("{opening}, LX 4 +10")
    times = [0s, 50s, 100s + delay, 1_000s + delay, 1_060s + delay].map(
      offset => "{time.format(curtain_up() + offset)[..19]}+00:00"
    )
    expect ask("TIMES") == """
      OK 9
      act {times[0]} One running, expected 0:01:40
      scene {times[0]} Opening ran 0:00:50, expected 0:00:50
      scene {times[1]} Song running, expected 0:00:50
      act {times[2]} Interval due, expected 0:15:00
      scene {times[2]} Drinks due, expected 0:15:00
      act {times[3]} Two due, expected 0:02:00
      scene {times[3]} Duet due, expected 0:01:00
      scene {times[4]} Finale due, expected 0:01:00
      show {times[0]} running, expected 0:18:40
      """
  })
}

// The show is stopped in the song, and goes back to LX 2.
const taken_again: Text = "{opening}, LX 4 +10, LX 2 +310, LX 3 +30, {song}, LX 8 +10, {act_two}"
const stop_in_song = "STOP 2020-01-31T19:31:05Z 2020-01-31T19:36:05Z"

test "a stop is taken out of its scene, and a repeat adds to each scene that it plays" {
  with_show(show_in_acts, () => {
    play(taken_again)
    expect ask(stop_in_song) == "OK 0"
    lines = lines_of("TIMES")
    expect lines[..4] + lines[8..] == [
      "act 19:30:00 One ran 0:02:30, expected 0:01:40, stopped 0:05:00",
      "scene 19:30:00 Opening ran 0:01:20, expected 0:00:50",
      "scene 19:30:50 Song ran 0:01:10, expected 0:00:50, stopped 0:05:00",
      "act 19:37:30 Interval ran 0:15:00, expected 0:15:00",
      "show 19:30:00 ran 0:19:30, expected 0:18:40, stopped 0:05:00",
    ]
  })
}

test "the times follow an understudy, a GO across two scenes, and only the matched firings" {
  with_show(show_in_acts, () => {
    play("{opening}, {song}, LX 8 +10, LX 9 +900, SQ 1u +25, SQ 2 +20, LX 11 +60")
    fire("LX 10 17:25.4, LX 99 25:00")
    expect lines_of("TIMES")[6..] == [
      "scene 19:46:40 Duet ran 0:00:45, expected 0:00:45",
      "scene 19:47:25 Finale ran 0:01:00, expected 0:01:00",
      "show 19:30:00 ran 0:18:25, expected 0:18:25",
    ]
  })
}

test "a scene that's cut is skipped" {
  with_show(show_in_acts, () => {
    play("LX 1 0, LX 2 +20, LX 8 +30, {act_two}")
    expect lines_of("TIMES")[..3] == [
      "act 19:30:00 One ran 0:00:50, expected 0:01:40",
      "scene 19:30:00 Opening ran 0:00:50, expected 0:00:50",
      "scene - Song skipped, expected 0:00:50",
    ]
  })
}

test "a sheet with no acts or scenes is one scene" {
  with_show(show_without(["act", "scene"]), () => {
    play(plan)
    expect lines_of("TIMES") == [
      "scene 19:30:00 - ran 0:18:40, expected 0:18:40",
      "show 19:30:00 ran 0:18:40, expected 0:18:40",
    ]
  })
}

test "a scene that begins in a choice's last version carries on past its end" {
  sheet = """
    scene Street, LX 1 0, version principal, LX 2 10, version understudy, scene Dream, LX 2u 10, end
    LX 3 10, LX 4 30
    """
  with_show(sheet, () => {
    play("LX 1 0, LX 2 10, LX 3 20, LX 4 50")
    expect lines_of("TIMES") == [
      "scene 19:30:00 Street ran 0:00:20, expected 0:00:20",
      "scene 19:30:20 Dream ran 0:00:30, expected 0:00:30",
      "show 19:30:00 ran 0:00:50, expected 0:00:50",
    ]
  })
}

test "a scene that begins in an earlier version ends with it" {
  sheet = """
    scene Street, LX 1 0, version principal, scene Dream, LX 2 10, version understudy, LX 2u 10, end
    LX 3 10, LX 4 30
    """
  with_show(sheet, () => {
    play("LX 1 0, LX 2 10, LX 3 20, LX 4 50")
    expect lines_of("TIMES") == [
      "scene 19:30:00 Street ran 0:00:10, expected 0:00:10",
      "scene 19:30:10 Dream ran 0:00:10, expected 0:00:10",
      "scene 19:30:20 Street ran 0:00:30, expected 0:00:30",
      "show 19:30:00 ran 0:00:50, expected 0:00:50",
    ]
  })
}

test "a scene isn't expected to take less than no time, though the next usually begins first" {
  with_show("scene One, LX 1 0, scene Blackout, LX 2 10, scene Two, SQ 1 0, LX 3 10", () => {
    night = "LX 1 0, SQ 1 7, LX 2 10, LX 3 20"
    close_nights(5, night)
    play(night)
    expected: List<Text> = [
      "scene 19:30:00 One ran 0:00:07, expected 0:00:10",
      "scene 19:30:10 Blackout ran 0:00:00, expected 0:00:00",
      "scene 19:30:07 Two ran 0:00:13, expected 0:00:13",
      "show 19:30:00 ran 0:00:20, expected 0:00:20",
    ]
    expect lines_of("TIMES") == expected
    expect ask("CLOSE") == "OK 0"
    expect lines_of("TIMES friday") == expected
  })
}

test "a night that's closed early has nothing running or due" {
  with_show(show_in_acts, () => {
    play("{opening}, LX 4 +10, LX 5 +10")
    expect ask("CLOSE") == "OK 0"
    expect lines_of("TIMES friday") == [
      "act 19:30:00 One ran 0:01:10, expected 0:01:40",
      "scene 19:30:00 Opening ran 0:00:50, expected 0:00:50",
      "scene 19:30:50 Song ran 0:00:20, expected 0:00:50",
      "act - Interval skipped, expected 0:15:00",
      "scene - Drinks skipped, expected 0:15:00",
      "act - Two skipped, expected 0:02:00",
      "scene - Duet skipped, expected 0:01:00",
      "scene - Finale skipped, expected 0:01:00",
      "show 19:30:00 ran 0:01:10, expected 0:18:40",
    ]
  })
}

test "a night's times are kept before it's learned from, and the next expects what it taught" {
  with_show(show_in_acts, () => {
    play("LX 1 0, LX 2 +25, LX 3 +30")
    expect ask("CLOSE") == "OK 0"
    expect lines_of("TIMES friday")[1] == "scene 19:30:00 Opening ran 0:00:55, expected 0:00:50"
    expect ask("OPEN saturday") == "OK 0"
    expect lines_of("TIMES")[1].ends_with(" Opening due, expected 0:00:55")
  })
}

test "a closed night's times outlast later nights, FORGET and a new sheet" {
  with_show(show_in_acts, () => {
    play(taken_again)
    expect ask(stop_in_song) == "OK 0"
    times = ask("TIMES")
    expect ask("CLOSE") == "OK 0"
    expect ask("TIMES friday") == times
    expect ask("TIMES").starts_with("ERR no_night ")
    expect ask("TIMES nosuch").starts_with("ERR unknown_night ")

    play(
      "LX 1 0, LX 2 +23, LX 3 +33, LX 4 +13, LX 5 +13, LX 6 +13, LX 7 +13",
      "slower",
      days_later: 1,
    )
    fire("LX 8 121, LX 9 +903, SQ 1 +43, LX 10 +23, SQ 2 +3, LX 11 +63", days_later: 1)
    expect ask("TIMES friday") == times
    expect ask("CLOSE") == "OK 0" and ask("TIMES friday") == times
    expect ask("FORGET friday") == "OK 0" and ask("TIMES friday") == times
    restart_with(show_in_acts.replace("scene ", "scene New "))
    expect ask("TIMES friday") == times
  })
}

test "whatever fails, a firing that races the close is in the times just if it's in the report" {
  with_show(show_in_acts, () => {
    play("LX 1 0")
    (answer, _) = simulate(
      () => tasks.all(() => send("FIRED LX 2 {curtain_up() + 20s}", "late"), () => ask("CLOSE"))
    )

    power_loss()
    start([])
    _ = ask("CLOSE", "later")
    has_both = ask("REPORT friday", "later").contains("\nfirings 2,")
    if answer.starts_with("OK ") { expect has_both }
    expect lines_of("TIMES friday", "later").last()
      == "show 19:30:00 ran {if has_both { "0:00:20" } else { "0:00:00" }}, expected 0:18:40"
  })
}

// ## A desk whose clock is wrong

// The song goes by the plan, but the sound desk's clock is two seconds behind.
const sound_behind = "LX 1 0, SQ 1 8, LX 2 20, LX 3 30, SQ 2 38, LX 4 50"

const uncorrected: List<Text> = [
  "firings 6, with 0 unmatched and 2 out of step",
  "early 19:30:08 SQ 1 (Song) came 8.00s after LX 1, usually 10.00s",
  "early 19:30:38 SQ 2 (Song) came 8.00s after LX 3, usually 10.00s",
  "reached LX 4 (Song)",
]

const corrected: List<Text> = [
  "firings 6, with 0 unmatched and 0 out of step",
  "clock SQ behind 2.00s",
  "reached LX 4 (Song)",
]

test "a correction moves the firings that a desk has already reported, and no other desk's" {
  with_show(one_song, () => {
    close_nights(5, song_on_time)
    play(sound_behind)
    expect lines_of("REPORT")[1..] == uncorrected
    expect ask("CLOCK SQ behind 2") == "OK 0"
    expect lines_of("REPORT")[1..] == corrected
    cues = ["LX 1", "SQ 1", "LX 2", "LX 3", "SQ 2", "LX 4"]
    expect lines_of("FIRINGS")
      == List.filled_by(6, index => "matched 19:30:{index}0 {cues[index]} (Song)")
  })
}

test "a correction replaces the one before, survives a restart, and is removed by a length of 0" {
  with_show(one_song, () => {
    close_nights(5, song_on_time)
    play(sound_behind)
    expect ask("CLOCK SQ behind 5") == "OK 0"
    expect ask("CLOCK SQ behind 2") == "OK 0"
    power_loss()
    start([])
    expect lines_of("REPORT", "later")[1..] == corrected
    expect ask("CLOCK SQ {each("ahead", "behind")} 0", "later") == "OK 0"
    expect lines_of("REPORT", "later")[1..] == uncorrected
  })
}

test "a desk that's an hour ahead is matched and learned from, once it's corrected" {
  with_show(one_song, () => {
    set_clock(50s)
    play("LX 1 0, SQ 1 1:00:10, LX 2 20, LX 3 30, SQ 2 1:00:40, LX 4 50")
    expect lines_of("REPORT").count(line => line.ends_with(" clock_ahead")) == 2
    expect ask("CLOCK SQ ahead 1:00:00") == "OK 0"
    expect lines_of("REPORT")[1..] == [
      "firings 6, with 0 unmatched and 0 out of step",
      "clock SQ ahead 3600.00s",
      "reached LX 4 (Song)",
    ]
    expect ask("CLOSE") == "OK 0"
    expect lines_of("NORMALS").count(line => line.contains(" comes 10.00s after ")) == 5
  })
}

test "a correction ends at the close, and stays in that night's report" {
  with_show(one_song, () => {
    close_nights(5, song_on_time)
    play(sound_behind)
    expect ask("CLOCK SQ behind 2") == "OK 0"
    expect ask("CLOSE") == "OK 0"
    play(song_on_time, "saturday", days_later: 1)
    expect lines_of("REPORT")[1..]
      == ["firings 6, with 0 unmatched and 0 out of step", "reached LX 4 (Song)"]
    expect ask("CLOCK SQ ahead 3") == "OK 0"
    expect lines_of("REPORT friday")[1..] == corrected
  })
}

test "corrected desks are listed in order of name, even if one has fired nothing or left the sheet" {
  with_server(() => {
    expect ask("OPEN friday") == "OK 0"
    for desk in ["SQ", "FLY", "LX"] { expect ask("CLOCK {desk} ahead 1.5") == "OK 0" }
    restart_with(one_song)
    expect lines_of("REPORT")[2..]
      == ["clock FLY ahead 1.50s", "clock LX ahead 1.50s", "clock SQ ahead 1.50s"]
  })
}

test "a correction that's sent before the first cue applies to the firings that follow" {
  with_show(one_song, () => {
    close_nights(5, song_on_time)
    set_clock(12s)
    expect ask("OPEN friday -10:00") == "OK 0"
    expect ask("CLOCK SQ behind 2") == "OK 0"
    fire("LX 1 0, SQ 1 8")
    expect lines_of("WHERE").last() == "finish 19:30:50"
  })
}

test "CLOCK needs a night, a desk that's in the sheet, and a length of up to a day" {
  with_show(one_song, () => {
    close_nights(5, song_on_time)
    expect ask("CLOCK SQ behind 2").starts_with("ERR no_night ")
    expect ask("OPEN friday") == "OK 0"
    expect ask("CLOCK FLY behind 2").starts_with("ERR unknown_desk ")
    expect ask("CLOCK SQ ahead 24:00:01").starts_with("ERR too_far ")
    expect ask("CLOCK SQ ahead 24:00:00") == "OK 0"
    expect ask("CLOCK SQ behind -2") == "ERR unknown that isn't a command"
  })
}

test "a correction can take a desk's time past the first or the last date that can be reported" {
  (way, at, reason) = each(
    ("ahead", "0000-01-01T00:00:00Z", "before_opening"),
    ("behind", "9999-12-31T23:59:59Z", "clock_ahead"),
  )
  with_show(one_song, () => {
    expect ask("OPEN friday") == "OK 0"
    expect send("FIRED SQ 1 {at}").starts_with("OK ")
    expect ask("CLOCK SQ {way} 24:00:00") == "OK 0"
    expect ask("CLOSE") == "OK 0"
    expect ask("REPORT friday").ends_with(" SQ 1 {reason}")
  })
}

test "when managers correct desks at once, each desk ends up with one of its own corrections" {
  with_show(one_song, () => {
    expect ask("OPEN friday") == "OK 0"
    commands: List<Text> = ["CLOCK SQ behind 2", "CLOCK LX ahead 1", "CLOCK SQ behind 5"]
    replies = simulate(only: [], () => tasks.map_index(3, i => ask(commands[i], "manager-{i}")))
    expect replies.all(reply => reply == "OK 0")
    lines = lines_of("REPORT")[2..]
    expect lines.size == 2 and lines[0] == "clock LX ahead 1.00s"
    expect lines[1] is "clock SQ behind 2.00s" | "clock SQ behind 5.00s"
  })
}

test "whatever fails, a correction that races the close is in all of that night or in none" {
  with_show(one_song, () => {
    play("LX 1 0, SQ 1 8")
    (reply, _) =
      simulate(() => tasks.all(() => ask("CLOCK SQ behind 2", "deputy"), () => ask("CLOSE")))

    power_loss()
    start([])
    _ = ask("CLOSE", "later")
    is_corrected = lines_of("REPORT friday", "later").has("clock SQ behind 2.00s")
    if reply == "OK 0" { expect is_corrected }
    if reply.starts_with("ERR no_night ") { expect not is_corrected }
    seconds = if is_corrected { 10 } else { 8 }
    expect lines_of("NORMALS", "later")
      == ["loose SQ 1 (Song) comes {seconds}.00s after LX 1, over 1 night"]
    expect ask("TIMES friday", "later").contains(" ran 0:00:{seconds.zero_pad(2)},")

    expect ask("OPEN saturday", "later") == "OK 0"
    expect lines_of("REPORT", "later")[1..] == ["firings 0, with 0 unmatched and 0 out of step"]
  })
}
