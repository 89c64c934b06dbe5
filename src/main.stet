// solar-days [--port N] [--data DIR]
//
// Turns home solar readings into daily energy accounts. README.md describes the protocol.
import cli
import net
import system
import tasks
import server/listener
import server/saved_state
import server/saved_state_disk
import ./state { database }
import ./talk

data Options is cli.Cli {
  port: net.Port = 7070,  // where to listen, on this machine
  data: cli.File?,        // the folder that holds the readings (data by default)
}

fn listen(port: net.Port) {
  has_listened = listener.serve(
    "127.0.0.1",
    port,
    talk.options,
    bound => Console.line("listening on 127.0.0.1:{bound}"),
    connection => talk.handle_connection(edit connection),
    talk.send_goodbye,
  )
  if not has_listened { tasks.quit(1) }
}

fn main() {
  system.private_file_modes()  // Readings show when a household is at home.
  options = cli.read<Options>("solar-days")
  folder: Path = options.data?.path() else "data"
  with saved_state.Store = saved_state_disk.open_in(database, folder) {
    database.upkeep().run(() => listen(options.port))
  }
}
