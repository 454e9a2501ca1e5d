// These tests run the real main on a simulated network, disk and clock.
import tasks
import server/scenarios {
  checkpoint, power_loss, send_sigterm, set_disk_fault, start, write_bytes, write_file,
}

with scenarios

const show = """
  scene Storm
  LX 1 0 House out
  SQ 1 10 Thunder
  FLY 1 5 Gauze out
  scene Harbour
  LX 2 1:00 Dawn
  SQ 2 20 Gulls
  LX 3 2:00 Blackout
  """

fn with_server(scenario: fn()) {
  scenarios.run(
    main,
    settings: ["--sheet", "show.cues", "--managers", "127.0.0.1:8090"],
    files: [("show.cues", show)],
    scenario,
  )
}

// Sends a command on the named connection, which stays open. Returns the reply, which is empty if
// there wasn't one.
fn ask(command: Str, connection: Str = "manager") -> Text {
  write_bytes(connection, "{command}\n", 10s).bytes().utf8_lossy().trim_end()
}

test "a night's name stays taken after a power failure" {
  with_server(() => {
    expect ask("OPEN friday") == "OK 0"
    power_loss()
    start([])
    expect ask("OPEN friday", "later").starts_with("ERR ")
  })
}

test "when managers open a night at once, only one succeeds" {
  with_server(() => {
    replies = simulate(only: [], () => tasks.map_index(3, i => ask("OPEN friday", "manager-{i}")))
    expect replies.count(reply => reply == "OK 0") == 1
  })
}

test "a change that can't be saved is refused, and can be made later" {
  with_server(() => {
    set_disk_fault(:full)
    expect ask("OPEN friday") == "ERR not_saved try again later"
    set_disk_fault(:ok)
    expect ask("OPEN friday") == "OK 0"
  })
}

test "a line that isn't a command closes the connection, and the lines after it aren't run" {
  with_server(() => {
    reply = write_bytes("stranger", "HELLO\nOPEN friday\n", 1s)
    expect reply.bytes() == "ERR unknown that isn't a command\n" and reply.is_closed()
    expect ask("OPEN friday") == "OK 0"
  })
}

test "a shutdown doesn't wait for an idle manager" {
  with_server(() => {
    expect ask("OPEN friday") == "OK 0"
    since = checkpoint()
    send_sigterm()
    expect since.exit_codes() == [0] and checkpoint().at - since.at < 1000
  })
}

test "the server won't start with a bad sheet, and says which line is wrong" {
  with_server(() => {
    send_sigterm()
    write_file("show.cues", "LX 1 0\nLX 2 soon\n")
    since = checkpoint()
    start([])
    expect since.exit_codes() == [2] and since.was_logged("line 2: a gap has to look like")
  })
}
