// Runs the built server on the largest sheets and nights that it allows, over real sockets.
//
// It starts in an empty folder, with the program's path in PROGRAM and a free port in PORT.
import exec
import io
import net
import settings
import tasks
import server/listener

const place_count = 5_000
const firing_count = 20_000
const senders = 100

fn start_server(port: net.Port) -> exec.Child {
  program = Env.get("PROGRAM") else panic("PROGRAM isn't set")
  address = "127.0.0.1:{port}"
  command =
    exec.any_program(program, ["--sheet", "show.cues", "--desks", address, "--managers", address])
  :started(server) = exec.start(command, exec.Start { output: :pipe, error: :inherit })
    else panic("the server didn't start")
  if Exec.stream(server, :output)?.next() is none { panic("the server didn't start") }
  server
}

// Returns the lines that follow "OK".
fn ask(port: net.Port, command: Str) -> List<Text> {
  began = Clock.monotonic()
  socket = net.connect("127.0.0.1", port)
  var connection = listener.wrap_outgoing(socket.id(), 60s)
  connection.send("{command}\n")
  head = connection.read_line(1_000).utf8_lossy()
  count = head.strip_prefix("OK ")?.to_int() else panic("{command} gave {head}")
  var lines = List<Text>()
  for _ in 0..count { lines.push(connection.read_line(1_000).utf8_lossy()) }
  Console.print("{command} gave {count} lines in {Clock.monotonic() - began}")
  lines
}

// Sends a report until it's acknowledged, as a desk does.
fn report(socket: net.Socket, fields: Str) {
  for _ in 0..60 {
    _ = Udp.write(socket, "FIRED {fields}")
    var answer = List<u8>()
    _ = tasks.limit_waits(1s, () => Udp.receive(socket, edit answer, 1_000))
    if answer == "OK {fields}" { return }
  }

  panic("{fields} was never acknowledged")
}

// Goes through the sheet four times, with a cue each second. The reports arrive out of order.
fn play(port: net.Port, opened: Moment, cue_at: concurrent fn(Int) -> Text) {
  _ = tasks.map_index(senders, sender => {
    :ok(socket) = Udp.connect("127.0.0.1", port) else panic("no socket")
    for firing in sender..firing_count by senders {
      report(socket, "{cue_at(firing % place_count)} {opened + 1s * firing}")
    }
  })
}

fn run_night(port: net.Port, name: Str, cue_at: concurrent fn(Int) -> Text) {
  lines = List.filled_by(place_count, place => "{cue_at(place)} 1 ".pad_end(200, 'x'))
  io.save("show.cues", lines.join("\n"))
  opened = Clock.now() - 24h

  first_server = start_server(port)
  _ = ask(port, "OPEN {name} {opened}")
  play(port, opened, cue_at)
  _ = exec.stop(first_server, :kill, 10s)

  server = start_server(port)
  if ask(port, "FIRINGS").count(line => line.starts_with("matched ")) != firing_count {
    panic("a firing was lost or unmatched")
  }

  if ask(port, "WHERE")[0] != "show finished" { panic("the show didn't finish") }
  _ = ask(port, "CLOSE")
  if ask(port, "REPORT {name}").count(line => line.starts_with("repeated ")) != 3 {
    panic("the repeats weren't found")
  }

  if ask(port, "NORMALS").size != place_count - 1 { panic("a gap wasn't learned") }
  _ = ask(port, "FORGET {name}")
  if exec.stop(server, :term, 10s) is not :exited(0) { panic("the server didn't stop cleanly") }
}

fn main() {
  port = settings.port("PORT") else panic("PORT isn't set")
  run_night(port, "distinct", place => "D{place % 4} {place}")

  // This is the hardest kind of sheet to follow, since each cue has a hundred places.
  run_night(port, "repetitive", place => "D{place % 2} {place % 50}")
}
