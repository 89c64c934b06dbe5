// Handles one connection. A change gets its reply only once it's on disk.
import error
import net
import server/listener
import server/rules
import ./protocol { Request }
import ./refusal { Refusal }
import ./report
import ./state { database, State }

const max_line_size = 1_024

pub const options: listener.Options = listener.Options { idle_timeout: 10m, shutdown_timeout: 4s }

pub fn handle_connection(edit connection: listener.Connection) {
  loop {
    connection.mark_idle()
    line = connection.read_line(max_line_size).utf8_lossy()
    if line.is_blank() { continue }

    reply = respond(protocol.parse(line)) catch e {
      match e {
        // The client may be speaking another protocol, so its later lines mustn't run as commands.
        Refusal(refusal) if refusal.code is :unknown => return connection.send("{refusal.line()}\n")
        Refusal(refusal) => refusal.line()
        error.Error(failure) => {
          Log.line("can't use the store: {failure}")
          return connection.send("ERR down the data folder can't be used: see the server's log\n")
        }
      }
    }

    connection.send("{reply}\n")
  }
}

pub fn send_goodbye(socket: net.Conn, reason: listener.EndReason) {
  match reason {
    :full => _ = Net.write(socket, "ERR busy there are too many connections\n")
    :too_long => _ = Net.write(socket, "ERR bad a line has at most {max_line_size} bytes\n")
    :draining | :idle | :stopped(_) | :closed | :aborted => {}
  }
}

fn respond(request: Request) -> Text {
  match request {
    :set_kit(name, kit) => change(state => {
      state.set_kit(name, kit)
      "OK"
    })
    :list_kits => {
      kits = database.state().all_kits()
      report.listing(kits.map(((name, kit)) => report.kit_line(name, kit)))
    }
  }
}

type Outcome = saved(reply: Text) | refused(Refusal)

// Saves all of `apply`'s edits and returns its reply, or saves none of them if it's refused.
fn change(apply: pure fn(edit State) -> Text fails Refusal) -> Text {
  outcome = database.change(rules.no_caller(), (state, tx) => {
    Outcome.saved(apply(edit state)) catch refusal {
      tx.rollback()
      Outcome.refused(refusal)
    }
  })

  match outcome {
    :saved(reply) => reply
    :refused(refusal) => fail refusal
  }
}
