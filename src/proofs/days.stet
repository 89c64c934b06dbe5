// Lemmas for days.stet.
part of days

proof fn gap_adds_nothing(day: Day, kit: Kit, log: [Reading], start: Int, end: Int) {
  require start <= end, is_steady(kit, log, none, start, end), day.is_counted_to(kit, log, start)
  claim day.is_counted_to(kit, log, end)
}
