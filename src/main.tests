// These tests run the real main on a simulated network, disk and clock.
import server/scenarios { power_loss, send_sigterm, start, write_bytes }

with scenarios

const new_kit = "KIT rahima usable_ah=30 panel_a=2.8 daily_ah=9"

fn with_server(scenario: fn()) { scenarios.run(main, settings: ["--port", "8090"], scenario) }

// Sends a request on the named connection, which stays open, and returns the reply, if any.
fn send(connection: Str, request: Str) -> Text {
  write_bytes(connection, "{request}\n", 10s).bytes().utf8_lossy().trim_end()
}

test "a kit's latest settings survive a power cut" {
  with_server(() => {
    expect send("before", new_kit) == "OK"
    expect send("before", "{new_kit} gap_min=30 cutoff_v=11.5") == "OK"
    expect send("before", "KIT rahima") == "ERR bad usable_ah is needed"

    power_loss()
    start([])
    expect send("after", "KITS")
      == "OK 1\nrahima usable_ah=30.000 panel_a=2.800 daily_ah=9.000 cutoff_v=11.500 "
        + "reconnect_v=12.600 float_v=13.400 full_v=14.100 gap_min=30"
  })
}

test "a line that isn't a command closes the connection, and the lines after it aren't run" {
  with_server(() => {
    reply = write_bytes("stranger", "HELLO\n{new_kit}\n", 1s)
    expect reply.bytes().starts_with("ERR unknown ") and reply.is_closed()
    expect send("crew", "\r\nKITS\r") == "OK 0"
  })
}

test "a line that's too long is refused" {
  with_server(() => {
    expect send("crew", "x".repeat(1_025)) == "ERR bad a line has at most 1024 bytes"
  })
}

test "a shutdown doesn't wait for an idle client" {
  with_server(() => {
    expect send("crew", new_kit) == "OK"
    since = scenarios.checkpoint()
    send_sigterm()
    expect since.exit_codes() == [0]
    expect scenarios.checkpoint().at - since.at < 1_000
  })
}
