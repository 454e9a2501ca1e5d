// The desks' protocol. A desk sends the datagram `FIRED DESK CUE TIME`, and sends it again until
// it gets an answer other than RETRY.
import net
import tasks
import time
import server/rules
import server/saved_state
import ./sheet { Cue, Word }
import ./state { database, Receipt, State }

const max_datagram_size = 256
const max_reports_at_once = 1_000

data Datagram { sender: net.Peer, bytes: List<u8> }
data Report { cue: Cue, at: Moment }

fn parse_report(fields: [u8]) -> Report? {
  [desk, number, at] = (try fields.utf8()).words().list()[..] else return none
  Report {
    cue: Cue { desk: try Word.of(desk), number: try Word.of(number) },
    at: try time.parse(at),
  }
}

// Returns "OK" only once the firing is on disk.
fn save(report: Report) -> Str {
  claim if result == "OK" {
    any saved_state.Database<State>.change<Receipt>(_, _) returned receipt { receipt == :saved }
  }

  claim if result == "OK" {
    State.add_firing(cue: report.cue, at: report.at) returned :saved
  }

  receipt = database.change(
    rules.no_caller(),
    (state, tx) => state.add_firing(report.cue, report.at, tx.now),
  ) catch e {
    Log.line("can't save a firing: {e}")
    return "RETRY"
  }

  match receipt {
    :saved => "OK"
    :no_night => "IDLE"
    :full => "FULL"
  }
}

// The answer is the report with its first word replaced. It's never the longer of the two, so a
// forged sender can't use it to flood someone. Only reports are answered, since two servers that
// answered each other's answers would never stop.
fn answer(socket: net.Socket, datagram: Datagram) {
  // A desk only hears "OK" once the firing that it reported has been saved.
  claim before Udp.reply(_, _, bytes) {
    if bytes.starts_with("OK ") {
      datagram.bytes.strip_prefix("FIRED ") is some(fields)
        and parse_report(fields) is some(report)
        and save(report) returned "OK"
    }
  }

  fields = datagram.bytes.strip_prefix("FIRED ") else return
  verdict = if parse_report(fields) is some(report) { save(report) } else { "BAD" }

  // If the answer is lost, the desk sends its report again.
  _ = Udp.reply(socket, datagram.sender, concat([verdict, " ", fields]))
}

fn next_datagram(socket: net.Socket) -> tasks.Next<Datagram> {
  var bytes = List<u8>()
  match Udp.receive(socket, edit bytes, max_datagram_size) {
    :ok(_, sender) => :ok(Datagram { sender, bytes })
    :refused | :timed_out => :not_yet
    :closed | :canceled | :malformed => :done
  }
}

// Runs until it's canceled, or the socket fails.
pub fn serve(socket: net.Socket) {
  tasks.workers<Datagram>(
    max_tasks: max_reports_at_once,
    limits: tasks.request_limits,
    () => next_datagram(socket),
    datagram => answer(socket, datagram),
  )
}
