// Handles one connection. A change gets its reply only once it's on disk.
import error
import net
import tasks
import server/listener
import server/rules
import server/store
import ./examine
import ./protocol { Request }
import ./refusal { Refusal }
import ./report
import ./state { database, State }
import ./survey
import ./upload { Upload }

const max_line_size = 1_024

// A connection holds up to 128 MB while the largest upload arrives, and twice that as it's saved.
pub const options: listener.Options = listener.Options {
  idle_timeout: 10m,
  shutdown_timeout: 4s,
  memory_per_connection: 128 << 20,
  limits: tasks.Limits { cpu: :per_slice(30s), memory: 512 << 20 },
}

pub fn handle_connection(edit connection: listener.Connection) {
  loop {
    connection.mark_idle()
    line = connection.read_line(max_line_size).utf8_lossy()
    if line.is_blank() { continue }
    if protocol.ends_connection(line) { return connection.send("OK\n") }

    body = read_body(edit connection, line) catch :closed {
      return connection.send("ERR bad the upload had no END line, so nothing was saved\n")
    }

    reply = respond(protocol.parse(line, body)) catch e {
      match e {
        // The client may be speaking another protocol, so its later lines mustn't run as commands.
        Refusal(refusal) if refusal.code is :unknown => return connection.send("{refusal.line()}\n")
        Refusal(refusal) => refusal.line()
        error.Error(failure) => {
          Log.line("can't use the store: {failure}")
          return connection.send("ERR down the data folder can't be used: see the server's log\n")
        }
      }
    }

    connection.send("{reply}\n")
  }
}

// Only an UPLOAD has a body. It's read through END even after a mistake, so that the remaining
// readings aren't taken for commands.
fn read_body(edit connection: listener.Connection, command: Str) -> Upload {
  var body = Upload()
  if not protocol.begins_upload(command) { return body }
  loop {
    line = connection.read_line(max_line_size).utf8_lossy()
    if protocol.ends_upload(line) { return body }
    body.add_line(line)
  }
}

pub fn send_goodbye(socket: net.Conn, reason: listener.EndReason) {
  match reason {
    :full => _ = Net.write(socket, "ERR busy there are too many connections\n")
    :too_long => _ = Net.write(socket, "ERR bad a line has at most {max_line_size} bytes\n")
    :draining | :idle | :stopped(_) | :closed | :aborted => {}
  }
}

fn respond(request: Request) -> Text {
  match request {
    :set_kit(name, kit) => change(state => {
      state.set_kit(name, kit)
      "OK"
    })
    :list_kits => {
      homes = database.state().all_homes()
      report.listing(homes.map(((name, home)) => report.kit_line(name, home)))
    }
    :upload(name, batch) => change(state => {
      added = state.add_readings(name, batch.readings)
      "OK added={added} repeated={batch.readings.size - added} blank={batch.blank_count}"
    })
    :list_days(name, period) =>
      list(state => report.diary_lines(examine.diary(state, name, period)))
    :check(name, period) =>
      list(state => report.checkup_lines(examine.checkup(state, name, period)))
    :forget(name, period) => change(state => "OK removed={state.forget(name, period)}")
    :swap(name, time) => change(state => {
      state.set_swap(name, time)
      "OK"
    })
    :join(name, village_name) => change(state => "OK kits={state.join(name, village_name)}")
    :leave(name) => change(state => {
      state.leave(name)
      "OK"
    })
    :survey(village_name, period) =>
      list(state => report.survey_lines(survey.survey(state, village_name, period)))
  }
}

// Replies with a listing of lines that are all worked out from the state at one moment.
fn list(lines_of: fn(State) -> List<Text> fails Refusal) -> Text {
  report.listing(store.read_state(database.state(), state => lines_of(state)))
}

// Saves all of `apply`'s edits and returns its reply, or saves none of them if it's refused.
fn change(apply: fn(edit State) -> Text fails Refusal) -> Text {
  database.change(rules.no_caller(), (state, _) => apply(edit state))
}
