// Readings with an impossible voltage, which are saved but not believed.
import server/scenarios
import ../calendar
import ../fixtures { good_day, log_through, new_year, Phase, three_days }
import ../main { with_server }
import ../readings { Reading }
import ../units { format_milli }
import ./crew { add_home, days_of, new_kit, saved_count, send, upload, upload_log }

with scenarios

// Three good days, but for the last reading before bedtime on the second.
fn log_with_glitch(battery_mv: Int) -> List<Reading> {
  glitch = new_year + 86_400 + 20 * 3_600 + 55 * 60
  three_days(good_day).map(reading => {
    if reading.time == glitch { Reading { ..reading, battery_mv } } else { reading }
  })
}

test "one impossible voltage at bedtime doesn't condemn a good battery" {
  log = log_with_glitch(each(5_000, 8_699))
  with_server(() => {
    add_home("rahima", log)
    expect send("crew", "CHECK rahima") == """
      OK 6
      verdict none from=2027-01-01 to=2027-01-03
      evenings lit=3 dark=0 unknown=0
      panel enough=3 weak=0 unknown=0 dark_after_weak=0 peak_a=2.000
      battery unknown
      load normal=2 heavy=0 unknown=1 dark_after_heavy=0
      doubted readings=1 last=2027-01-02T20:55:00+06:00
      """
    expect send("crew", "CHECK rahima 2027-01-03 2027-01-03")
      .ends_with("\ndoubted readings=1 last=2027-01-02T20:55:00+06:00")

    [day] = days_of("rahima 2027-01-02 2027-01-02")[..] else panic("that's one day")
    expect day.starts_with("2027-01-02 readings=287 missing_min=0 ")
    expect day.contains(" out_ah=6.000 ") and day.contains(" evening=lit ")
  })
}

test "a reading is believed from three quarters of the kit's present cutoff_v" {
  (battery_mv, later_settings) = each((8_700, ""), (8_699, "cutoff_v=11.5"))
  with_server(() => {
    add_home("rahima", log_with_glitch(battery_mv))
    expect send("crew", "{new_kit} {later_settings}") == "OK"
    reply = send("crew", "CHECK rahima")
    expect reply.starts_with("OK 5\nverdict battery ")
    expect reply.contains(" capacity_ah=6.000..6.000 ")
  })
}

test "a day of impossible voltages is a missing day, and doesn't get the panel blamed" {
  log = three_days(good_day).map(reading => {
    faulty = Reading { time: reading.time, battery_mv: 1_200, panel_ma: 0, load_ma: 0 }
    if (reading.time - new_year) / 86_400 == 1 { faulty } else { reading }
  })

  with_server(() => {
    add_home("rahima", log)
    reply = send("crew", "CHECK rahima")
    expect reply.starts_with("OK 6\nverdict none ")
    expect reply.ends_with("\ndoubted readings=288 last=2027-01-02T23:55:00+06:00")
    [day] = days_of("rahima 2027-01-02 2027-01-02")[..] else panic("that's one day")
    expect day
      == "2027-01-02 readings=0 missing_min=1440 open_ah=24.000 close_ah=24.000 estimate=guess "
        + "charging=unknown use=unknown evening=unknown"

    expect send("crew", "FORGET rahima 2027-01-02 2027-01-02") == "OK removed=288"
    expect send("crew", "CHECK rahima").starts_with("OK 5\n")
  })
}

test "a kit's only reading is saved although it's doubted, and CHECK says so" {
  dead = "2027-01-01T12:00:00+06:00 5 0 0"
  with_server(() => {
    expect send("crew", new_kit) == "OK"
    with_no_readings = send("crew", "CHECK rahima").trim_prefix("OK 5\n")
    expect upload("crew", [dead, dead]) == "OK added=1 repeated=1 blank=0"
    expect upload("crew", ["2027-01-01T12:00:00+06:00 12.5 0 0"]).starts_with("ERR conflict ")
    expect saved_count() == 1
    expect send("crew", "DAYS rahima") == "OK 0"
    expect send("crew", "CHECK rahima")
      == "OK 6\n{with_no_readings}\ndoubted readings=1 last=2027-01-01T12:00:00+06:00"
  })
}

// ## Any log, with any doubted readings

type Phases = List<Phase> where it.size <= 8

const log_start = new_year + 15 * 3_600  // Even a short log then reaches the evening.

type Cutoff = Int where 11_000 <= it <= 12_000
type Shortfall = Int where 1 <= it <= 7_250

// It's this far under three quarters of `cutoff_v`.
data Glitch { place: u16, shortfall_mv: Shortfall, panel_ma: u16, load_ma: u16 }

// It's in the last second of a five-minute slot, up to 100 minutes before or after the log. Small
// places are the commonest, so they're spread over all of that time.
fn Glitch.reading(self, log: [Reading], cutoff_mv: Cutoff) -> Reading {
  slot_count = ((log.last()?.time else log_start) - log_start) / 300 + 40
  Reading {
    time: log_start + (Int(@place) * 7_919 % slot_count - 20) * 300 + 299,
    battery_mv: (cutoff_mv * 3).ceil_div(4) - @shortfall_mv,
    panel_ma: @panel_ma,
    load_ma: @load_ma,
  }
}

test "DAYS and CHECK answer as if doubted readings had never been sent" (
  cutoff_mv: Cutoff,
  phases: Phases,
  glitches: List<Glitch>,
  is_one_day: Bool,
) {
  log = log_through(phases)
    .map(reading => Reading { ..reading, time: reading.time - new_year + log_start })
  drawn = glitches.map(glitch => glitch.reading(log, cutoff_mv))
  doubted = Map.of(drawn, reading => (reading.time, reading)).values()
  asked = if is_one_day { "rahima 2027-01-01 2027-01-01" } else { "rahima" }
  with_server(() => {
    add_home("rahima", log)
    expect send("crew", "{new_kit} cutoff_v={format_milli(cutoff_mv)}") == "OK"
    (days, verdict) = (send("crew", "DAYS {asked}"), send("crew", "CHECK {asked}"))

    expect upload_log(doubted) == "OK added={doubted.size} repeated=0 blank=0"
    expect send("crew", "DAYS {asked}") == days
    expect send("crew", "CHECK {asked}") == match doubted.map(reading => reading.time).max() {
      some(last) => verdict.replace("OK 5", "OK 6")
        + "\ndoubted readings={doubted.size} last={calendar.format_time(last)}"
      none => verdict
    }
  })
}
