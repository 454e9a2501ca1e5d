// cuesheet --sheet FILE --desks HOST:PORT --managers HOST:PORT [--data FOLDER]
//
// Follows a live performance against its cue sheet. README.md describes the protocols.

import cli
import io
import net
import settings
import system
import tasks
import zone
import server/listener
import server/saved_state
import ./desks
import ./sheet { Sheet }
import ./sheet_file
import ./state { database }
import ./talk
import ./views { Theatre }

data Options is cli.Cli {
  sheet: cli.File,        // the cue sheet
  desks: net.Address,     // where desks report their cues, by UDP
  managers: net.Address,  // where stage managers connect, by TCP
  data: cli.File?,        // the folder that holds the nights (data by default)
}

fn load_sheet(file: cli.File) -> Sheet {
  bytes = io.read(file.path(), sheet_file.max_bytes) catch e {
    if e.reason is :missing | :too_large { fail settings.invalid("--sheet", "{e}") }
    fail e
  }

  text = bytes.utf8() else fail settings.invalid("--sheet", "the file isn't UTF-8 text")
  sheet_file.parse(text) catch e {
    fail settings.invalid("--sheet", "line {e.line_number}: {e.problem.message}")
  }
}

fn serve_managers(address: net.Address, theatre: Theatre) {
  has_listened = listener.serve(
    address.host,
    address.port,
    talk.options,
    port => Console.line("listening on {address.line_with_port(port)}"),
    connection => talk.handle_connection(edit connection, theatre),
    talk.send_goodbye,
  )
  if not has_listened { tasks.quit(1) }
}

// A shutdown doesn't wait for the desks, which send again whatever wasn't answered.
fn serve(options: Options, theatre: Theatre) {
  socket = net.listen_udp(options.desks.host, options.desks.port)
  tasks.cancel_when(
    () => serve_managers(options.managers, theatre),
    () => {
      desks.serve(socket)
      if not tasks.is_canceled() {
        Log.line("the desks' socket failed")
        tasks.quit(1)
      }
    },
  )
}

// The exit code is 2 for a bad option or sheet, 3 if the data is in use, 4 if it's damaged, and 1
// for any other failure.
fn main() {
  system.private_file_modes()  // so that this machine's other users can't read what it saves
  options = cli.read<Options>("cuesheet")
  theatre = Theatre { sheet: load_sheet(options.sheet), zone: zone.local(system.time_zone()) }
  data: Path = options.data?.path() else "data"
  with saved_state.Store = database.open_in(data) {
    database.upkeep().run(() => serve(options, theatre))
  }
}
