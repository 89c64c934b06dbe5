// What the Stet scripts in test/ share.
import exec
import net
import settings

// Starts the built server, runs a script against its port, and has it stop cleanly.
pub fn with_server<E>(script: fn(net.Port) fails E) {
  program = Env.get("PROGRAM") else panic("PROGRAM isn't set")
  port = settings.port("PORT") else panic("PORT isn't set")
  command = exec.any_program(program, ["--port", "{port}"])
  :started(server) = exec.start(command, exec.Start { output: :pipe, error: :inherit })
    else panic("the server didn't start")
  if Exec.stream(server, :output)?.next() is none { panic("the server didn't start") }

  script(port)
  if exec.stop(server, :term, 10s) is not :exited(0) { panic("the server didn't stop cleanly") }
}

// Sends requests and a QUIT on a new connection, and returns all that comes back.
pub fn ask(port: net.Port, requests: Str) -> Text {
  client = net.connect("127.0.0.1", port)
  client.add("{requests}\nQUIT\n".bytes)
  var reply = List<u8>()
  while client.next() is some(piece) { reply.extend(piece) }
  reply.utf8_lossy()
}
