// SWAP, and what a new battery changes in DAYS, CHECK and SURVEY.
import tasks
import server/scenarios { power_loss, start }
import ../fixtures { good_day, log_of, Stretch, worn_day }
import ../main { with_server }
import ./crew {
  add_kit, after_midnight, before_midnight, days_of, each_day, field_in, kits_after_settings,
  new_kit, own_answers, send, upload, upload_log, verdict_of, with_foggy_village,
}

with scenarios

const swap_time = "2027-01-03T11:30:00+06:00"

// Kit r has two worn days and then two good ones.
fn with_replaced_battery(scenario: fn()) {
  with_server(() => {
    expect send("crew", "KIT r usable_ah=12 panel_a=2.8 daily_ah=9") == "OK"
    log = log_of(worn_day() + worn_day() + good_day + good_day)
    expect upload_log(log, "r") == "OK added=1152 repeated=0 blank=0"
    scenario()
  })
}

// The swap is on the morning of the first good day.
fn with_recorded_swap(scenario: fn()) {
  with_replaced_battery(() => {
    expect send("crew", "CHECK r").contains("\nverdict battery from=2027-01-01 to=2027-01-04\n")
    expect send("crew", "SWAP r {swap_time}") == "OK"
    scenario()
  })
}

// ## Recording a swap

test "a kit keeps one swap, which only SWAP changes, and which survives a power cut" {
  with_server(() => {
    for name in ["a", "rahima"] { add_kit(name) }
    expect send("crew", "SWAP rahima 2027-02-01T09:00:00+06:00") == "OK"
    expect send("crew", "SWAP rahima 2027-01-03T05:30:00Z") == "OK"
    expect send("crew", "JOIN rahima haor") == "OK kits=1"
    add_kit("rahima")
    expect upload("crew", [before_midnight, after_midnight]).starts_with("OK added=2 ")

    power_loss()
    start([])
    expect kits_after_settings("after")
      == ["readings=0", "village=haor swapped={swap_time} readings=2"]
    expect send("after", "LEAVE rahima") == "OK"
    expect send("after", "FORGET rahima 2027-01-01 2027-01-04") == "OK removed=2"
    expect kits_after_settings("after") == ["readings=0", "swapped={swap_time} readings=0"]
    for _ in 0..2 { expect send("after", "SWAP rahima none") == "OK" }

    power_loss()
    start([])
    expect kits_after_settings("later") == ["readings=0", "readings=0"]
  })
}

test "SWAP needs a known kit and a time like a reading's" {
  with_server(() => {
    add_kit("r")
    expect send("crew", "SWAP r {swap_time}") == "OK"
    for asked in ["zz none", "zz {swap_time}"] {
      expect send("crew", "SWAP {asked}").starts_with("ERR missing ")
    }

    for asked in [
      "",
      "r",
      "r 2027-01-03",
      "r 2027-02-30T11:30:00+06:00",
      "r 1999-06-01T11:30:00+06:00",
      "r 2027-01-03T11:30:00",
      "r 2027-01-03T11:30:00.5Z",
      "r none none",
      "x/y none",
    ] {
      expect send("crew", "SWAP {asked}").starts_with("ERR bad ")
    }

    expect kits_after_settings("crew") == ["swapped={swap_time} readings=0"]
  })
}

test "whatever fails, a kit has its old swap or its new one, and a confirmed one lasts" {
  with_server(() => {
    add_kit("a")
    expect send("crew", "SWAP a 2026-12-01T09:00:00+06:00") == "OK"
    reply = simulate(() => send("crew", "SWAP a {swap_time}"))

    power_loss()
    start([])
    kept = kits_after_settings("after")
    expect kept == ["swapped={swap_time} readings=0"]
      or (kept == ["swapped=2026-12-01T09:00:00+06:00 readings=0"] and not reply.starts_with("OK"))
  })
}

test "a SWAP, a KIT and a JOIN at the same time all take effect" {
  with_server(() => {
    add_kit("rahima")
    requests: List<Text> = ["SWAP rahima {swap_time}", "{new_kit} gap_min=30", "JOIN rahima char"]
    replies = simulate(only: [], () => tasks.map_index(3, i => send("crew-{i}", requests[i])))
    expect replies == ["OK", "OK", "OK kits=1"]
    expect send("crew", "KITS")
      .ends_with(" gap_min=30 idle_a=0.030 village=char swapped={swap_time} readings=0")
  })
}

// ## DAYS

test "the estimate starts again after a swap, and a full charge is worth usable_ah" {
  with_replaced_battery(() => {
    before = days_of("r")
    expect before.map(line => field_in(line, "close_ah")) == List.filled(4, Text("0.000"))
    expect send("crew", "SWAP r {swap_time}") == "OK"
    after = days_of("r")
    expect after[..2] == before[..2]
    expect after[2]
      == "2027-01-03 readings=288 missing_min=0 open_ah=0.000 in_ah=9.300 out_ah=6.000 "
        + "correction_ah=2.700 at_full_ah=4.916 at_limits_ah=-2.216 close_ah=6.000 "
        + "estimate=counted charging=enough use=normal evening=lit full=yes"
    expect field_in(after[3], "open_ah") == "6.000" and field_in(after[3], "close_ah") == "6.000"
  })
}

test "a run that's under way at a swap is neither battery's, but its evening is still dark" {
  (clock, ending) = each(
    (
      "20:59:59",
      " estimate=guess charging=enough use=normal evening=dark dark_from=21:00 dark_min=120 full=yes",
    ),
    ("21:00:00", " full=yes battery=worn capacity_ah=6.000..6.000"),
  )
  with_replaced_battery(() => {
    expect send("crew", "SWAP r 2027-01-02T{clock}+06:00") == "OK"
    day = days_of("r")[1]
    expect day.ends_with(ending) and day.contains(" at_swap_ah=6.000 close_ah=6.000 ")
  })
}

test "a doubted reading isn't the first one after a swap" {
  with_replaced_battery(() => {
    expect send("crew", "SWAP r 2027-01-02T23:56:00+06:00") == "OK"
    before = days_of("r")
    expect field_in(before[2], "at_swap_ah") == "6.000"
    expect send("crew", "UPLOAD r\n2027-01-02T23:57:00+06:00 5 0 0\nEND").starts_with("OK added=1 ")
    expect days_of("r") == before
  })
}

// ## CHECK and SURVEY

test "CHECK and SURVEY begin on the swap's day, and no longer blame the old battery" {
  with_recorded_swap(() => {
    checked = send("crew", "CHECK r")
    expect checked == """
      OK 5
      verdict none from=2027-01-03 to=2027-01-04
      evenings lit=2 dark=0 unknown=0
      panel enough=2 weak=0 unknown=0 dark_after_weak=0 peak_a=2.000
      battery unknown
      load normal=1 heavy=0 unknown=1 dark_after_heavy=0
      """

    answers = own_answers("r")
    expect send("crew", "SWAP r 2027-01-03T05:30:00Z") == "OK"
    expect own_answers("r") == answers
    expect send("crew", "JOIN r haor") == "OK kits=1"
    expect send("crew", "KIT r usable_ah=12 panel_a=2.8 daily_ah=9") == "OK"

    power_loss()
    start([])
    expect kits_after_settings("after") == ["village=haor swapped={swap_time} readings=1152"]
    expect send("after", "SURVEY haor")
      == "OK 1\nr verdict=none dark=0 lit=2 full=2 unchecked=0 from=2027-01-03 to=2027-01-04"
    expect send("after", "LEAVE r") == "OK"
    expect send("after", "FORGET r 2027-01-01 2027-01-04") == "OK removed=1152"
    expect kits_after_settings("after") == ["swapped={swap_time} readings=0"]
  })
}

test "the old battery's runs count only for dates that end before the swap's day" {
  with_recorded_swap(() => {
    early = send("crew", "CHECK r 2027-01-01 2027-01-02").lines()
    expect early[1] == "verdict battery from=2027-01-01 to=2027-01-02"
    expect early[4]
      == "battery worn capacity_ah=6.000..6.000 full=2027-01-02T13:55:00+06:00 "
        + "cutoff=2027-01-02T21:00:00+06:00"

    across = send("crew", "CHECK r 2027-01-01 2027-01-03").lines()
    expect across[1] == "verdict unknown from=2027-01-01 to=2027-01-03"
    expect across[2] == "evenings lit=1 dark=2 unknown=0" and across[4] == "battery unknown"

    // It goes by the dates that are given, even if the log ends sooner.
    expect send("crew", "FORGET r 2027-01-03 2027-01-04") == "OK removed=576"
    expect verdict_of("r 2027-01-01 2027-01-03") == "unknown"
  })
}

test "a new battery is blamed for a worn run of its own" {
  with_recorded_swap(() => {
    fifth = log_of([Stretch.silent(4 * 1_440)] + worn_day())
    expect upload_log(fifth, "r") == "OK added=288 repeated=0 blank=0"
    lines = send("crew", "CHECK r").lines()
    expect lines[1] == "verdict battery from=2027-01-03 to=2027-01-05"
    expect lines[4]
      == "battery worn capacity_ah=6.000..6.000 full=2027-01-05T13:55:00+06:00 "
        + "cutoff=2027-01-05T21:00:00+06:00"
  })
}

test "a swap after the log leaves nothing to check, and one that's removed or before it changes nothing" {
  with_replaced_battery(() => {
    before = own_answers("r")
    expect send("crew", "SWAP r {swap_time}") == "OK"
    expect send("crew", "SWAP r 2027-01-10T09:00:00+06:00") == "OK"
    expect send("crew", "DAYS r") == before[1]
    expect send("crew", "CHECK r") == """
      OK 5
      verdict unknown
      evenings lit=0 dark=0 unknown=0
      panel enough=0 weak=0 unknown=0 dark_after_weak=0
      battery unknown
      load normal=0 heavy=0 unknown=0 dark_after_heavy=0
      """

    for _ in 0..2 { expect send("crew", "SWAP r none") == "OK" }
    expect own_answers("r") == before
    expect send("crew", "SWAP r 2026-12-01T09:00:00+06:00") == "OK"
    expect own_answers("r")[1..] == before[1..]
  })
}

test "a kit is still a witness for the days before its swap" {
  with_foggy_village(() => {
    before = own_answers("a")
    expect send("crew", "SWAP d {swap_time}") == "OK"
    expect own_answers("a") == before
    expect each_day("d", "cause") == "weather weather weather"
    expect send("crew", "SURVEY char").lines().last()
      == "d verdict=weather dark=1 lit=0 full=0 unchecked=0 from=2027-01-03 to=2027-01-03"
  })
}
