// Handles a stage manager's connection: it reads each line, runs it, and sends the reply.
import cores
import error
import net
import server/listener
import server/rules
import ./commands { Change, Command, Query }
import ./performance { Stop }
import ./state { database, Refusal, State }
import ./views { Theatre }

const max_line_size = 256

// A prompt desk stays connected, and may be quiet for a whole act.
pub const options: listener.Options = listener.Options { idle_timeout: 6h, shutdown_timeout: 4s }

pub fn handle_connection(edit connection: listener.Connection, theatre: Theatre) {
  loop {
    connection.mark_idle()  // A shutdown doesn't wait for a connection that is between requests.
    line = connection.read_line(max_line_size)
    if line.trim().is_empty() { continue }

    // A bad line closes the connection, since the client may be speaking some other protocol.
    command = commands.parse(line) else return connection.send("ERR unknown that isn't a command\n")
    connection.send(reply_to(theatre, command))
  }
}

// A reply is "OK" and the number of lines that follow, or one line that begins with "ERR".
fn reply_to(theatre: Theatre, command: Command) -> Text {
  lines = run(theatre, command) catch e {
    match e {
      Refusal(refusal) => return "ERR {refusal.name} {refusal.message}\n"
      error.Error(failure) => {
        Log.line("can't save a change: {failure}")
        if failure.had_no_effect() { return "ERR not_saved try again later\n" }
        return "ERR in_doubt the change may not have been saved\n"
      }
    }
  }

  "OK {lines.size}\n" + lines.map(line => "{line}\n").join("")
}

fn run(theatre: Theatre, command: Command) -> List<Text> {
  match command {
    :query(query) => {
      // A long night takes a while to align, and the desks shouldn't wait for that.
      state = database.state()
      now = Clock.now()
      cores.compute(() => answer(theatre, state, query, now)) else fail Refusal.busy
    }
    :change(change) => {
      database.change(rules.no_caller(), (state, tx) => apply(theatre, edit state, change, tx.now))
      []
    }
  }
}

fn answer(theatre: Theatre, state: State, query: Query, now: Moment) -> List<Text> fails Refusal {
  // A reply about tonight is made from all that's saved of it, and from the saved normals.
  claim if succeeds {
    match query {
      :position => result == theatre.position(
        state.performance(theatre.sheet),
        state.history.normals(theatre.sheet),
        now,
      )
      :firings => result == theatre.firings(state.performance(theatre.sheet))
      :report(none) => result == state.report_so_far(theatre)
      :times(none) => result == theatre.times(
        state.performance(theatre.sheet),
        state.history.normals(theatre.sheet),
        now,
      )
      else => true
    }
  }

  match query {
    :position => {
      theatre.position(state.performance(theatre.sheet), state.history.normals(theatre.sheet), now)
    }
    :normals => theatre.normals(state.history.normals(theatre.sheet))
    :nights => state.night_list().map(((name, opened)) => theatre.night_line(name, opened))
    :report(none) => state.report_so_far(theatre)
    :report(some(name)) => state.report(theatre, name)
    :times(none) => state.times_so_far(theatre, now)
    :times(some(name)) => state.times(theatre, name, now)
    :firings => theatre.firings(state.performance(theatre.sheet))
  }
}

fn apply(theatre: Theatre, edit state: State, change: Change, now: Moment) fails Refusal {
  // A command that's answered with OK was carried out, with what the manager gave.
  claim if succeeds {
    match change {
      :open(name, at) => State.open_night(name: name, opened: at.moment(now)) returned _
      :stop(from, until) =>
        State.stop_show(stop: Stop { from: from.moment(now), until: until?.moment(now) }) returned _
      :resume(at) => State.resume_show(at: at.moment(now)) returned _
      :clock(desk, lead) => State.correct_clock(desk: desk, lead: lead) returned _
      :close => State.close_night returned _
      :forget(name) => State.forget_night(name: name) returned _
    }
  }

  match change {
    :open(name, at) => state.open_night(name, at.moment(now), now)
    :stop(from, until) => {
      state.stop_show(Stop { from: from.moment(now), until: until?.moment(now) }, now)
    }
    :resume(at) => state.resume_show(at.moment(now), now)
    :clock(desk, lead) => state.correct_clock(theatre.sheet, desk, lead)
    :close => state.close_night(theatre)
    :forget(name) => state.forget_night(name)
  }
}

pub fn send_goodbye(socket: net.Conn, reason: listener.EndReason) {
  match reason {
    :full => _ = Net.write(socket, "ERR busy there are too many connections\n")
    :too_long => _ = Net.write(socket, "ERR unknown that line is too long\n")
    :draining | :idle | :stopped(_) | :closed | :aborted => {}
  }
}
