// These tests run the real main on a simulated network, disk and clock. They cover connections and
// restarts, and those in scenes/ cover the commands.
import server/scenarios { power_loss, send_sigterm, start, write_bytes }
import ./scenes/crew { add_kit, new_kit, send }

with scenarios

pub fn with_server(scenario: fn()) { scenarios.run(main, settings: ["--port", "8090"], scenario) }

test "a kit's latest settings survive a power cut" {
  with_server(() => {
    expect send("before", new_kit) == "OK"
    expect send("before", "{new_kit} gap_min=30 cutoff_v=11.5") == "OK"
    expect send("before", "KIT rahima") == "ERR bad usable_ah is needed"

    power_loss()
    start([])
    expect send("after", "KITS")
      == "OK 1\nrahima usable_ah=30.000 panel_a=2.800 daily_ah=9.000 cutoff_v=11.500 "
        + "reconnect_v=12.600 float_v=13.400 full_v=14.100 gap_min=30 idle_a=0.030 readings=0"
  })
}

test "a line that isn't a command closes the connection, and the lines after it aren't run" {
  with_server(() => {
    reply = write_bytes("stranger", "HELLO\n{new_kit}\n", 1s)
    expect reply.bytes().starts_with("ERR unknown ") and reply.is_closed()
    expect send("crew", "\r\nKITS\r") == "OK 0"
  })
}

test "capitals matter, in names and in commands" {
  with_server(() => {
    for name in ["a", "B", "A"] { add_kit(name) }
    expect send("crew", "KITS a") == "ERR bad write KITS alone"
    expect send("crew", "KITS").lines()[1..].map(line => line.cut(' ').0).join(" ") == "A B a"

    reply = write_bytes("crew", "kits\n", 1s)
    expect reply.bytes() == "ERR unknown there's no such command\n" and reply.is_closed()
  })
}

test "QUIT closes the connection after the earlier replies" {
  with_server(() => {
    reply = write_bytes("crew", "KITS\nQUIT\nKITS\n", 1s)
    expect reply.bytes() == "OK 0\nOK\n" and reply.is_closed()
  })
}

test "a line that's too long is refused" {
  with_server(() => {
    expect send("crew", "x".repeat(1_025)) == "ERR bad a line has at most 1024 bytes"
  })
}

test "a shutdown doesn't wait for an idle client" {
  with_server(() => {
    expect send("crew", new_kit) == "OK"
    since = scenarios.checkpoint()
    send_sigterm()
    expect since.exit_codes() == [0]
    expect scenarios.checkpoint().at - since.at < 1_000
  })
}

test "a client that leaves its replies unread for a minute is dropped, with its later requests" {
  (pause, is_served) = each((50s, true), (70s, false))
  requests = """
    {new_kit}
    UPLOAD rahima
    2027-01-01T00:00:00Z 12 0 0
    2036-12-31T00:00:00Z 12 0 0
    END
    DAYS rahima
    KIT later usable_ah=30 panel_a=2.8 daily_ah=9
    QUIT
    """
  with_server(() => {
    _ = write_bytes("crew", "{requests}\n", 0s)
    scenarios.wait(pause)
    rest = write_bytes("crew", "", 10s)
    expect rest.is_closed() and not rest.bytes().contains("ERR")
    expect rest.bytes().ends_with("\nOK\nOK\n") == is_served
    expect send("checker", "KITS").contains("\nlater ") == is_served
  })
}
