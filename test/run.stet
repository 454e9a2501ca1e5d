// Runs the built server on the largest sheets and nights that it allows, over real sockets.
//
// It starts in an empty folder, with the program's path in PROGRAM and a free port in PORT.
import exec
import io
import net
import settings
import tasks
import server/listener

const place_count = 5_000
const firing_count = 20_000
const senders = 100
const managers = 20

fn start_server(port: net.Port) -> exec.Child {
  program = Env.get("PROGRAM") else panic("PROGRAM isn't set")
  address = "127.0.0.1:{port}"
  command =
    exec.any_program(program, ["--sheet", "show.cues", "--desks", address, "--managers", address])
  :started(server) = exec.start(command, exec.Start { output: :pipe, error: :inherit })
    else panic("the server didn't start")
  if Exec.stream(server, :output)?.next() is none { panic("the server didn't start") }
  server
}

// Runs the server with this sheet, and checks that it stops cleanly afterward.
fn with_server<E>(port: net.Port, sheet: [Text], run: fn(edit exec.Child) fails E) {
  io.save("show.cues", sheet.join("\n"))
  var server = start_server(port)
  run(edit server)
  if exec.stop(server, :term, 10s) is not :exited(0) { panic("the server didn't stop cleanly") }
}

fn kill_and_restart(port: net.Port, edit server: exec.Child) {
  _ = exec.stop(server, :kill, 10s)
  server = start_server(port)
}

// Returns the lines that follow "OK".
fn ask(port: net.Port, command: Str) -> List<Text> {
  began = Clock.monotonic()
  socket = net.connect("127.0.0.1", port)
  var connection = listener.wrap_outgoing(socket.id(), 60s)
  connection.send("{command}\n")
  head = connection.read_line(1_000).utf8_lossy()
  count = head.strip_prefix("OK ")?.to_int() else panic("{command} gave {head}")
  var lines = List<Text>()
  for _ in 0..count { lines.push(connection.read_line(1_000).utf8_lossy()) }
  Console.print("{command} gave {count} lines in {Clock.monotonic() - began}")
  lines
}

// Returns the time at which the night opened.
fn open_night(port: net.Port, name: Str, ago: Duration = 24h) -> Moment {
  opened = Clock.now() - ago
  _ = ask(port, "OPEN {name} {opened}")
  opened
}

// Sends a report until it's acknowledged, as a desk does.
fn report(socket: net.Socket, fields: Str) {
  for _ in 0..60 {
    _ = Udp.write(socket, "FIRED {fields}")
    var answer = List<u8>()
    _ = tasks.limit_waits(1s, () => Udp.receive(socket, edit answer, 1_000))
    if answer == "OK {fields}" { return }
  }

  panic("{fields} was never acknowledged")
}

// Sends a night's reports, which arrive out of order.
fn send_all(port: net.Port, count: Int, fields_of: concurrent fn(Int) -> Text) {
  _ = tasks.map_index(senders, sender => {
    :ok(socket) = Udp.connect("127.0.0.1", port) else panic("no socket")
    for firing in sender..count by senders { report(socket, fields_of(firing)) }
  })
}

// Goes through the sheet four times, with a call every two seconds, whose cues fire in reverse.
fn play(port: net.Port, opened: Moment, call_size: Int, cue_at: concurrent fn(Int) -> Text) {
  send_all(port, firing_count, firing => {
    at = opened + 2s * (firing / call_size) + 100us * (call_size - firing % call_size)
    "{cue_at(firing % place_count)} {at}"
  })
}

fn run_night(port: net.Port, name: Str, call_size: Int, cue_at: concurrent fn(Int) -> Text) {
  lines = List.filled_by(place_count, place => {
    "{cue_at(place)} {if place % call_size == 0 { 2 } else { 0 }} ".pad_end(200, 'x')
  })

  with_server(port, lines, server => {
    opened = open_night(port, name)
    play(port, opened, call_size, cue_at)

    kill_and_restart(port, edit server)
    if ask(port, "FIRINGS").count(line => line.starts_with("matched ")) != firing_count {
      panic("a firing was lost or unmatched")
    }

    if ask(port, "WHERE")[0] != "show finished" { panic("the show didn't finish") }
    times = ask(port, "TIMES")
    _ = ask(port, "CLOSE")
    if ask(port, "TIMES {name}") != times { panic("the times weren't kept") }
    if ask(port, "REPORT {name}").count(line => line.starts_with("repeated ")) != 3 {
      panic("the repeats weren't found")
    }

    if ask(port, "NORMALS").size != place_count - 1 { panic("a gap wasn't learned") }

    // With no night open, only a report that's remembered is acknowledged.
    play(port, opened, call_size, cue_at)
    _ = ask(port, "FORGET {name}")
  })
}

// Every choice but the first has the same cue in both versions, and is played at the principal's
// pace.
fn run_understudy(port: net.Port) {
  choices = place_count / 2
  lines = List.filled_by(choices, choice => {
    cue = "D{choice % 2} {choice % 50}"
    "version principal\n{cue} 2\nversion understudy\n{if choice == 0 { "D0 own" } else { cue }} 9\nend"
  })

  with_server(port, lines, _ => {
    opened = open_night(port, "understudy")
    play(port, opened, 1, place => {
      if place % choices == 0 { "D0 own" } else { "D{place % 2} {place % 50}" }
    })

    if ask(port, "FIRINGS").count(line => line.ends_with("(understudy)")) != firing_count {
      panic("the understudy was dropped")
    }

    _ = ask(port, "CLOSE")
  })
}

// In every other choice, the second version has one more cue, which fires after the next choice's.
// The versions of that one only differ in their plans.
fn run_close_versions(port: net.Port) {
  pairs = place_count / 5
  lines = List.filled_by(pairs, pair => {
    longer = "version plain\nD0 {pair} 2\nversion longer\nD0 {pair} 2\nD1 {pair} 2\nend"
    "{longer}\nversion quick\nD2 {pair} 2\nversion slow\nD2 {pair} 2.5\nend"
  })

  with_server(port, lines, _ => {
    count = 6 * 3 * pairs
    opened = open_night(port, "versions")
    send_all(port, count, firing => {
      desk = firing % 3
      "D{desk} {firing / 3 % pairs} {opened + 10s * (firing / 3) + [0s, 3s, 2s][desk]}"
    })

    if ask(port, "FIRINGS").count(line => line.ends_with("(longer)") or line.ends_with("(quick)"))
        != count {
      panic("a choice went to the wrong version")
    }

    _ = ask(port, "CLOSE")
  })
}

// Every four cues are an act and a scene, with long names. After five nights by the plan, the show
// is played four times over, a tenth slower.
fn run_slow_scenes(port: net.Port) {
  scenes = place_count / 4
  lines = List.filled_by(place_count, place => {
    name = "{place}".pad_end(240, 'x')
    "{if place % 4 == 0 { "act {name}\nscene {name}\n" } else { "" }}S{place % 4} {place} 10"
  })

  with_server(port, lines, _ => {
    for night in 0..6 {
      (count, gap) = if night < 5 { (place_count, 10s) } else { (firing_count, 11s) }
      opened = open_night(port, "scenes-{night}", 100h * (6 - night))
      send_all(
        port,
        count,
        firing => "S{firing % 4} {firing % place_count} {opened + gap * firing}",
      )
      if night < 5 { _ = ask(port, "CLOSE") }
    }

    findings = ask(port, "REPORT")
    if findings.count(line => line.starts_with("slow ") and line.ends_with(" by 10%")) != scenes
        or not findings[1].ends_with(" 0 out of step") {
      panic("the slow scenes weren't one line each")
    }

    _ = ask(port, "CLOSE")
    times = ask(port, "TIMES scenes-5")
    if times.size != 2 * scenes + 1
        or not times[2 * scenes].ends_with(" ran 61:06:29, expected 13:53:10") {
      panic("the times are wrong")
    }
  })
}

// Every cue has a desk of its own, and each desk's clock is out by a different length.
fn run_wrong_clocks(port: net.Port) {
  lines = List.filled_by(place_count, desk => "D{desk} 1 2")
  with_server(port, lines, server => {
    opened = open_night(port, "clocks")
    send_all(port, firing_count, firing => {
      desk = firing % place_count
      "D{desk} 1 {opened + 2s * firing - 17s * (desk + 1)}"
    })

    _ = tasks.map_index(managers, manager => {
      socket = net.connect("127.0.0.1", port)
      var connection = listener.wrap_outgoing(socket.id(), 60s)
      for desk in manager..place_count by managers {
        connection.send("CLOCK D{desk} behind {17 * (desk + 1)}\n")
        if connection.read_line(1_000) != "OK 0" { panic("a correction was refused") }
      }
    })

    kill_and_restart(port, edit server)
    if ask(port, "WHERE")[0] != "show finished" { panic("the show didn't finish") }
    findings = ask(port, "REPORT")
    if findings.count(line => line.starts_with("clock ")) != place_count
        or not findings[1].contains(" with 0 unmatched ") {
      panic("a desk wasn't corrected")
    }

    _ = ask(port, "CLOSE")
    if ask(port, "NORMALS").count(line => line.contains(" comes 2.00s ")) != place_count - 1 {
      panic("a gap wasn't learned from its corrected times")
    }
  })
}

// Two desks chatter all through one GO, with cues that a quick passage also uses.
fn run_chatter(port: net.Port) {
  passage = "LX 1 0.5\n".repeat(99) + "SQ 1 0.5\n".repeat(99)
  with_server(port, ["LX 1 0", "SQ 1 0", "FLY 1 0", passage], _ => {
    opened = open_night(port, "chatter")
    send_all(port, firing_count, firing => {
      desk = if firing < firing_count / 2 {
        "SQ"
      } else if firing < firing_count - 1 {
        "LX"
      } else {
        "FLY"
      }

      "{desk} 1 {opened + 10us * firing}"
    })

    if ask(port, "FIRINGS").size != firing_count { panic("a firing was lost") }
  })
}

// Each of two desks has a cue that sticks, once before a cut and once before a repeat.
fn run_stuck_cues(port: net.Port) {
  cue_at = List.filled_by(place_count, place => "D{place % 2} {place}")
  lines = cue_at.map(cue => "{cue} 30")
  with_server(port, lines, _ => {
    opened = open_night(port, "stuck")
    var reports = List<Text>(), at = opened
    for (first, last, extra) in [(0, 9, 9_000), (4_001, 4_020, 9_000), (100, 109, 0)] {
      for place in first..=last {
        at += 30s
        reports.push("{cue_at[place]} {at}")
      }

      for again in 1..=extra { reports.push("{cue_at[last]} {at + 2ms * again}") }
    }

    send_all(port, reports.size, firing => reports[firing])
    findings = ask(port, "REPORT")
    if not findings[1].contains(" with 18000 unmatched ")
        or not findings.any(line => line.ends_with(" from D0 100, after D0 4020"))
        or not findings.has("reached D1 109") {
      panic("the show wasn't followed after the chatter")
    }

    _ = ask(port, "CLOSE")
  })
}

fn main() {
  port = settings.port("PORT") else panic("PORT isn't set")
  run_night(port, "distinct", 1, place => "D{place % 4} {place}")

  // This is the hardest kind of sheet to follow, since each cue has a hundred places.
  run_night(port, "repetitive", 1, place => "D{place % 2} {place % 50}")

  run_night(port, "one-call", place_count, place => "D{place % 4} {place}")
  run_night(port, "repetitive-calls", 10, place => "D{place % 2} {place % 50}")
  run_understudy(port)
  run_close_versions(port)
  run_slow_scenes(port)
  run_wrong_clocks(port)
  run_stuck_cues(port)
  run_chatter(port)
}
