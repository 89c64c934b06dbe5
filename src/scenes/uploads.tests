// UPLOAD and FORGET, with mistakes, races and failures.
import tasks
import server/scenarios { power_loss, set_disk_fault, start }
import ../main { with_server }
import ./crew { after_midnight, before_midnight, new_kit, saved_count, send, upload }

with scenarios

test "a refused upload saves nothing, and gets one reply" {
  with_server(() => {
    expect upload("crew", [before_midnight])
      == "ERR missing there's no kit rahima, so add it with KIT"
    expect send("crew", "UPLOAD\n{before_midnight}\nEND") == "ERR bad write UPLOAD name"
    expect send("crew", new_kit) == "OK"
    expect upload("crew", [after_midnight]) == "OK added=1 repeated=0 blank=0"
    expect upload("crew", [before_midnight, "KITS"])
      == "ERR bad line 2: write TIME VOLTS PANEL_AMPS LOAD_AMPS"
    expect upload("crew", [before_midnight, "2027-01-01T18:05:00Z 12.3 0 1"])
      == "ERR conflict there are two different readings for 2027-01-02T00:05:00+06:00"
    expect upload("crew", [before_midnight, after_midnight]) == "OK added=1 repeated=1 blank=0"
  })
}

test "a loose logger's readings are counted as blank, and not saved" {
  with_server(() => {
    expect send("crew", new_kit) == "OK"
    expect upload("crew", [before_midnight, "2027-01-02T12:00:00+06:00 0 0 0"])
      == "OK added=1 repeated=0 blank=1"
    expect saved_count() == 1
  })
}

test "an upload that's cut off saves nothing" {
  with_server(() => {
    expect send("crew", new_kit) == "OK"
    expect send("crew", "UPLOAD rahima\n{before_midnight}") == ""
    scenarios.close("crew")
    expect saved_count() == 0
  })
}

test "when several people send the same log at once, it's counted once" {
  with_server(() => {
    expect send("crew", new_kit) == "OK"
    replies = simulate(only: [], () => tasks.map_index(3, i => upload("crew-{i}", [
      before_midnight,
      after_midnight,
    ])))
    expect replies.count(reply => reply == "OK added=2 repeated=0 blank=0") == 1
    expect replies.count(reply => reply == "OK added=0 repeated=2 blank=0") == 2
    expect saved_count() == 2
  })
}

test "an upload to a full disk is refused, and can be sent again" {
  with_server(() => {
    expect send("crew", new_kit) == "OK"
    set_disk_fault(:full)
    expect upload("crew", [before_midnight]).starts_with("ERR down ")
    set_disk_fault(:ok)
    expect upload("again", [before_midnight]) == "OK added=1 repeated=0 blank=0"
  })
}

test "whatever fails, an upload is saved whole or not at all, and a confirmed one is kept" {
  loses_power = each(false, true)
  with_server(() => {
    expect send("crew", new_kit) == "OK"
    reply = simulate(() => upload("crew", [before_midnight, after_midnight]))
    if loses_power {
      power_loss()
      start([])
    }

    retry = upload("again", [before_midnight, after_midnight])
    was_saved = retry == "OK added=0 repeated=2 blank=0"
    was_dropped = retry == "OK added=2 repeated=0 blank=0"
    expect was_saved or (was_dropped and not reply.starts_with("OK"))
    expect saved_count() == 2
  })
}

test "a wrong log can be forgotten and replaced" {
  with_server(() => {
    expect send("crew", new_kit) == "OK"
    expect upload("crew", [before_midnight, "2027-01-02T00:05:00+06:00 12 0 9"])
      .starts_with("OK added=2 ")
    expect upload("crew", [before_midnight, after_midnight]).starts_with("ERR conflict ")
    expect send("crew", "FORGET rahima") == "ERR bad write FORGET name first-date last-date"
    expect send("crew", "FORGET rahima 2027-01-02 2027-01-09") == "OK removed=1"

    power_loss()
    start([])
    expect upload("after", [before_midnight, after_midnight]) == "OK added=1 repeated=1 blank=0"
  })
}

test "an upload and a FORGET at the same time take effect one after the other" {
  with_server(() => {
    expect send("crew", new_kit) == "OK"
    (_, forgotten) = simulate(
      only: [],
      () => tasks.all(
        () => upload("one", [before_midnight, after_midnight]),
        () => send("other", "FORGET rahima 2027-01-01 2027-01-02"),
      ),
    )
    outcome = (forgotten, saved_count())
    expect outcome == ("OK removed=2", 0) or outcome == ("OK removed=0", 2)
  })
}

test "whatever fails, a FORGET removes all of its days or none, and a confirmed one lasts" {
  with_server(() => {
    expect send("crew", new_kit) == "OK"
    expect upload("crew", [before_midnight, after_midnight]) == "OK added=2 repeated=0 blank=0"
    reply = simulate(() => send("crew", "FORGET rahima 2027-01-01 2027-01-02"))

    power_loss()
    start([])
    count = saved_count()
    expect count == 0 or (count == 2 and not reply.starts_with("OK"))
    expect upload("again", [before_midnight, after_midnight])
      == "OK added={2 - count} repeated={count} blank=0"
  })
}
