// Handles a stage manager's connection: it reads each line, runs it, and sends the reply.
import error
import net
import server/listener
import server/rules
import ./sheet { Word }
import ./state { database, Refusal }

const max_line_size = 256

// A prompt desk stays connected, and may be quiet for a whole act.
pub const options: listener.Options = listener.Options { idle_timeout: 6h, shutdown_timeout: 4s }

type Command = open(Word) | close | firings

fn parse_command(line: [u8]) -> Command? {
  match (try line.utf8()).words().list() {
    ["OPEN", name] => :open(try Word.of(name))
    ["CLOSE"] => :close
    ["FIRINGS"] => :firings
    else => none
  }
}

pub fn handle_connection(edit connection: listener.Connection) {
  loop {
    connection.mark_idle()  // A shutdown doesn't wait for a connection that is between requests.
    line = connection.read_line(max_line_size)

    // A bad line closes the connection, since the client may be speaking some other protocol.
    command = parse_command(line) else return connection.send("ERR unknown that isn't a command\n")
    connection.send(reply_to(command))
  }
}

// A reply is "OK" and the number of lines that follow, or one line that begins with "ERR".
fn reply_to(command: Command) -> Text {
  lines = run(command) catch e {
    match e {
      Refusal(refusal) => return "ERR {refusal.name} {refusal.message}\n"
      error.Error(failure) => {
        Log.line("can't save a change: {failure}")
        if failure.had_no_effect() { return "ERR not_saved try again later\n" }
        return "ERR in_doubt the change may not have been saved\n"
      }
    }
  }

  "OK {lines.size}\n" + lines.map(line => "{line}\n").join("")
}

fn run(command: Command) -> List<Text> {
  match command {
    :open(name) => database.change(rules.no_caller(), (state, tx) => state.open_night(name, tx.now))
    :close => database.change(rules.no_caller(), (state, _) => state.close_night())
    :firings =>
      return database.state().performance().firings.map(firing => "{firing.at} {firing.cue}")
  }

  []
}

pub fn send_goodbye(socket: net.Conn, reason: listener.EndReason) {
  match reason {
    :full => _ = Net.write(socket, "ERR busy there are too many connections\n")
    :too_long => _ = Net.write(socket, "ERR unknown that line is too long\n")
    :draining | :idle | :stopped(_) | :closed | :aborted => {}
  }
}
