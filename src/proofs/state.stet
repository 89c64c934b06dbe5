// Lemmas for state.stet.
part of state

proof fn skip_empty_days(logs: Logs, name: Name, from: Int, until: Int) {
  decreases until - from
  require from <= until, every day in from..until { log_on(logs, name, day).size == 0 }
  claim log_before(logs, name, until) == log_before(logs, name, from)
}

proof fn one_day_changes(logs: Logs, was: Logs, name: Name, day: DayNumber) {
  require identical(logs, was) or logs.differs_only_at(was, (name, day))
  claim grew_by(logs, was, name, log_on(logs, name, day).size - log_on(was, name, day).size)

  prove every other: Name {
    whole_log(logs, other).size
      == whole_log(was, other).size
        + if other == name { log_on(logs, name, day).size - log_on(was, name, day).size } else { 0 }
  } by {
    size_changes_once(logs, was, (name, day), other, calendar.end_of_days)
  }
}

proof fn size_changes_once(logs: Logs, was: Logs, key: (Name, DayNumber), name: Name, until: Int) {
  decreases until
  require identical(logs, was) or logs.differs_only_at(was, key)
  claim log_before(logs, name, until).size - log_before(was, name, until).size
    == if name == key.0 and key.1 < until {
      log_on(logs, name, key.1).size - log_on(was, name, key.1).size
    } else {
      0
    }

  if until > 0 { size_changes_once(logs, was, key, name, until - 1) }
}

proof fn conflict_is_a_clash(
  logs: Logs,
  name: Name,
  day: DayNumber,
  part: [Reading],
  sent: [Reading],
) {
  require readings.has_conflict(log_on(logs, name, day) + part),
    every reading in part { sent.has(reading) }
  claim clashes(logs, name, sent)
}

proof fn filed_days_join_in_order(logs: Logs, name: Name, until: Int) {
  decreases until

  spec log = log_before(logs, name, until)
  claim if are_filed(logs) {
    readings.in_order(log) and every reading in log { reading.time / 86_400 < until }
  }

  claim if are_filed(logs) {
    every reading: Reading {
      log.has(reading) == (reading.time / 86_400 < until and holds(logs, name, reading))
    }
  }

  if until > 0 { filed_days_join_in_order(logs, name, until - 1) }
}
