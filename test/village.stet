// Has the built server survey 200 kits with a year of readings each, and 500 that span a century.
//
// slow/timed.sh runs this with a time limit too. A plain `stet test --scripts` can't, since its
// server is a development build, which is four times slower.
import net
import time
import ./support/server { ask, with_server }

const start_of_2027 = 1_798_740_000  // In Bangladesh.
const time_limit = 10s

// The reply has to have `part` in it `count` times.
fn check(port: net.Port, request: Str, part: Str, count: Int) {
  began = Clock.monotonic()
  reply = ask(port, request)
  took = Clock.monotonic() - began
  if reply.count(part) != count { panic("{request} got {reply.first_bytes(300)}") }
  if Env.get("TIMED") is not none and took > time_limit { panic("{request} took {took}") }
}

fn fill_village(port: net.Port, village: Str, size: Int, log: Str) {
  for number in 1..=size {
    name = "{village}{number}"
    kit = "KIT {name} usable_ah=30 panel_a=2.8 daily_ah=9"
    reply = ask(port, "{kit}\nUPLOAD {name}\n{log}END\nJOIN {name} {village}")
    if not reply.ends_with(" blank=0\nOK kits={number}\nOK\n") { panic("{name} got {reply}") }
  }
}

// Every day is weak and every evening is dark, so that every day is compared with every neighbor.
fn foggy_year() -> Text {
  var text = ""
  for i in 0..365 * 288 {
    text.add("{time.format(Moment.from_seconds(start_of_2027 + i * 300))} 11.5 0.1 0\n")
  }

  text
}

fn check_villages(port: net.Port) {
  fill_village(port, "char", 200, foggy_year())
  check(port, "SURVEY char 2027-01-01 2027-12-31", " verdict=weather dark=365 ", 200)
  check(port, "CHECK char1", " weather=30 unchecked=0 dark_after_weather=30\n", 1)
  check(port, "DAYS char1", " cause=weather\n", 365)

  // Two stray dates give each kit 36,525 days, which mustn't all be held at once.
  fill_village(port, "haor", 500, "2000-01-01T00:00:00Z 12 0 0\n2099-12-31T00:00:00Z 12 0 0\n")
  check(port, "SURVEY haor 2000-01-01 2099-12-31", " from=2000-01-01 to=2099-12-31\n", 500)
}

fn main() { with_server(port => check_villages(port)) }
