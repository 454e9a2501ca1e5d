// Runs the built server, for what a simulation can't show: real sockets, speed and memory.
//
// It starts in an empty folder, with the program's path in PROGRAM and a free port in PORT.
import exec
import io
import net
import settings

fn main() {
  program = Env.get("PROGRAM") else panic("PROGRAM isn't set")
  port = settings.port("PORT") else panic("PORT isn't set")
  io.save("show.cues", "LX 1 0\n")
  command = exec.any_program(program, [
    "--sheet",
    "show.cues",
    "--desks",
    "127.0.0.1:{port}",
    "--managers",
    "127.0.0.1:{port}",
  ])
  :started(server) = exec.start(command, exec.Start { output: :pipe, error: :inherit })
    else panic("the server didn't start")
  if Exec.stream(server, :output)?.next() is none { panic("the server didn't start") }

  manager = net.connect("127.0.0.1", port)
  manager.add("OPEN friday\n".bytes)
  if (manager.next() else []) != "OK 0\n" { panic("the night didn't open") }
  if exec.stop(server, :term, 10s) is not :exited(0) { panic("the server didn't stop cleanly") }
}
