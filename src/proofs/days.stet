// Lemmas for days.stet.
part of days

proof fn gap_adds_nothing(day: Day, kit: Kit, log: [Reading], start: Int, end: Int) {
  require start <= end, is_steady(kit, log, none, start, end), day.is_counted_to(kit, log, start)
  claim day.is_counted_to(kit, log, end)

  // Neither daylight nor the evening gains anything.
  midnight = day.number * 86_400
  steady_total(kit, log, none, start, end, midnight + 5 * 3_600, midnight + 19 * 3_600)
  steady_total(kit, log, none, start, end, midnight + 18 * 3_600, midnight + 23 * 3_600)
}
