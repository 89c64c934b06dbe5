// Sends the largest upload to the built server, over the longest span of days, and reads it back.
import net
import time
import ./support/server { ask, with_server }

const reading_count = 2_000_000
const step = 1_577  // Seconds. The readings then run from 2000-01-01 to 2099-12-11.

fn check(reply: Str, start: Str) {
  if not reply.starts_with(start) { panic("wanted {start}, and got {reply.first_bytes(300)}") }
}

fn largest_upload() -> Text {
  var text = "UPLOAD big\n"
  for i in 0..reading_count {
    text.add("{time.format(Moment.from_seconds(946_663_200 + i * step))} 99.999 100 100\n")
  }

  text + "END"
}

fn check_largest_log(port: net.Port) {
  check(ask(port, "KIT big usable_ah=2000 panel_a=100 daily_ah=2000 gap_min=60"), "OK\n")
  upload = largest_upload()
  check(ask(port, upload), "OK added=2000000 repeated=0 ")
  check(ask(port, upload), "OK added=0 repeated=2000000 ")
  check(ask(port, "UPLOAD big\n2099-12-31T00:00:00Z 12 0 0\nEND"), "ERR full ")

  days = ask(port, "DAYS big")
  check(days, "OK 36505\n2000-01-01 readings=55 missing_min=0 ")
  if days.count(" in_ah=2400.000 out_ah=2400.000 ") != 36_504 { panic("a whole day is 2400 Ah") }
  check(ask(port, "CHECK big"), "OK 5\nverdict none from=2099-11-12 to=2099-12-11\n")
  check(ask(port, "SWAP big 2099-12-01T12:00:00+06:00"), "OK\n")
  check(ask(port, "CHECK big"), "OK 5\nverdict none from=2099-12-01 to=2099-12-11\n")
  after_swap = ask(port, "DAYS big")
  check(after_swap, days.cut_text("\n2099-12-01 ").0)
  if after_swap.count(" at_swap_ah=-1000.000 ") != 1 { panic("the estimate starts again once") }
  check(ask(port, "FORGET big 2000-01-01 2099-12-31"), "OK removed=2000000\n")

  // A client that hangs up in the middle of an upload is told that it wasn't saved.
  client = net.connect("127.0.0.1", port)
  client.add("UPLOAD big\n2027-01-01T00:00:00Z 12 0 0\n".bytes)
  _ = Net.shutdown(client)
  check((client.next() else []).utf8_lossy(), "ERR bad the upload had no END line")
}

fn main() { with_server(port => check_largest_log(port)) }
