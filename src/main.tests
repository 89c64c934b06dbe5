// These tests run the real main on a simulated network, disk and clock.
import tasks
import server/scenarios { power_loss, send_sigterm, set_disk_fault, start, write_bytes }

with scenarios

const new_kit = "KIT rahima usable_ah=30 panel_a=2.8 daily_ah=9"

fn with_server(scenario: fn()) { scenarios.run(main, settings: ["--port", "8090"], scenario) }

// Sends a request on the named connection, which stays open, and returns the reply, if any.
fn send(connection: Str, request: Str) -> Text {
  write_bytes(connection, "{request}\n", 10s).bytes().utf8_lossy().trim_end()
}

test "a kit's latest settings survive a power cut" {
  with_server(() => {
    expect send("before", new_kit) == "OK"
    expect send("before", "{new_kit} gap_min=30 cutoff_v=11.5") == "OK"
    expect send("before", "KIT rahima") == "ERR bad usable_ah is needed"

    power_loss()
    start([])
    expect send("after", "KITS")
      == "OK 1\nrahima usable_ah=30.000 panel_a=2.800 daily_ah=9.000 cutoff_v=11.500 "
        + "reconnect_v=12.600 float_v=13.400 full_v=14.100 gap_min=30 readings=0"
  })
}

test "a line that isn't a command closes the connection, and the lines after it aren't run" {
  with_server(() => {
    reply = write_bytes("stranger", "HELLO\n{new_kit}\n", 1s)
    expect reply.bytes().starts_with("ERR unknown ") and reply.is_closed()
    expect send("crew", "\r\nKITS\r") == "OK 0"
  })
}

test "a line that's too long is refused" {
  with_server(() => {
    expect send("crew", "x".repeat(1_025)) == "ERR bad a line has at most 1024 bytes"
  })
}

test "a shutdown doesn't wait for an idle client" {
  with_server(() => {
    expect send("crew", new_kit) == "OK"
    since = scenarios.checkpoint()
    send_sigterm()
    expect since.exit_codes() == [0]
    expect scenarios.checkpoint().at - since.at < 1_000
  })
}

// ## Uploads

const first = "2027-01-01T23:55:00+06:00 12.4 0 1.2"
const second = "2027-01-02T00:05:00+06:00 12.3 0 0"

fn upload(connection: Str, lines: [Str]) -> Text {
  send(connection, "UPLOAD rahima\n{lines.join("\n")}\nEND")
}

fn saved_count() -> Int {
  (_, count) = send("counter", "KITS").cut_last('=')
  (count else "").to_int() else panic("KITS ends with a count")
}

test "a refused upload saves nothing, and gets one reply" {
  with_server(() => {
    expect upload("crew", [first]) == "ERR missing there's no kit rahima, so add it with KIT"
    expect send("crew", "UPLOAD\n{first}\nEND") == "ERR bad write UPLOAD name"
    expect send("crew", new_kit) == "OK"
    expect upload("crew", [second]) == "OK added=1 repeated=0 blank=0"
    expect upload("crew", [first, "KITS"])
      == "ERR bad line 2: write TIME VOLTS PANEL_AMPS LOAD_AMPS"
    expect upload("crew", [first, "2027-01-01T18:05:00Z 12.3 0 1"])
      == "ERR conflict there are two different readings for 2027-01-02T00:05:00+06:00"
    expect upload("crew", [first, second]) == "OK added=1 repeated=1 blank=0"
  })
}

test "an upload that's cut off saves nothing" {
  with_server(() => {
    expect send("crew", new_kit) == "OK"
    expect send("crew", "UPLOAD rahima\n{first}") == ""
    scenarios.close("crew")
    expect saved_count() == 0
  })
}

test "when several people send the same log at once, it's counted once" {
  with_server(() => {
    expect send("crew", new_kit) == "OK"
    replies = simulate(only: [], () => tasks.map_index(3, i => upload("crew-{i}", [first, second])))
    expect replies.count(reply => reply == "OK added=2 repeated=0 blank=0") == 1
    expect replies.count(reply => reply == "OK added=0 repeated=2 blank=0") == 2
    expect saved_count() == 2
  })
}

test "an upload to a full disk is refused, and can be sent again" {
  with_server(() => {
    expect send("crew", new_kit) == "OK"
    set_disk_fault(:full)
    expect upload("crew", [first]).starts_with("ERR down ")
    set_disk_fault(:ok)
    expect upload("again", [first]) == "OK added=1 repeated=0 blank=0"
  })
}

test "whatever fails, an upload is saved whole or not at all, and a confirmed one is kept" {
  with_server(() => {
    expect send("crew", new_kit) == "OK"
    reply = simulate(() => upload("crew", [first, second]))

    retry = upload("again", [first, second])
    was_saved = retry == "OK added=0 repeated=2 blank=0"
    was_dropped = retry == "OK added=2 repeated=0 blank=0"
    expect was_saved or (was_dropped and not reply.starts_with("OK"))
    expect saved_count() == 2
  })
}

// ## Days

test "days come back the same whichever part of a log is sent first" {
  early: List<Str> = [first, second]
  late: List<Str> = ["2027-01-04T12:00:00+06:00 13 2 0.5", "2027-01-04T12:15:00+06:00 13 2 0"]
  parts = each([early, late], [late, early])
  with_server(() => {
    expect send("crew", new_kit) == "OK"
    expect send("crew", "DAYS rahima") == "OK 0"
    for part in parts {
      expect upload("crew", part) == "OK added=2 repeated=0 blank=0"
    }

    power_loss()
    start([])
    expect send("after", "DAYS rahima 2027-01-02 2027-12-31") == """
      OK 3
      2027-01-02 readings=1 missing_min=1435 open_ah=14.900 in_ah=0.000 out_ah=0.100 correction_ah=0.000 close_ah=14.800 estimate=guess charging=unknown use=unknown evening=unknown
      2027-01-03 readings=0 missing_min=1440 open_ah=14.800 close_ah=14.800 estimate=guess charging=unknown use=unknown evening=unknown
      2027-01-04 readings=2 missing_min=1425 open_ah=14.800 in_ah=0.500 out_ah=0.125 correction_ah=0.000 close_ah=15.175 estimate=guess charging=unknown use=unknown evening=unknown
      """
    expect send("after", "DAYS rahima").starts_with("OK 4\n2027-01-01 ")
  })
}

test "DAYS needs a known kit and real dates in order" {
  with_server(() => {
    expect send("crew", "DAYS karim").starts_with("ERR missing ")
    expect send("crew", "DAYS karim 2027-01-01").starts_with("ERR bad write DAYS name")
    expect send("crew", "DAYS karim 2027-02-30 2027-03-01").starts_with("ERR bad write a date")
    expect send("crew", "DAYS karim 2027-01-02 2027-01-01")
      == "ERR bad the first date is after the last"
  })
}
