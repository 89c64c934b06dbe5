// Lemmas for days.stet.
part of days

proof fn gap_adds_nothing(day: Day, kit: Kit, log: [Reading], start: Int, end: Int) {
  require start <= end, is_steady(kit, log, none, start, end), day.is_counted_to(kit, log, start)
  claim day.is_counted_to(kit, log, end)

  tally.gap_adds_nothing(day.tally, kit, log, day.number * 86_400, start, end)
}

proof fn start_counting(books: Books, kit: Kit, log: [Reading]) {
  require readings.in_order(log), log.size > 0, books.now == log[0].time
  require books.days.size == 1, books.panel.carry == 0, books.load.carry == 0
  require books.today().is_counted_to(kit, log, books.today().number * 86_400)
  claim books.are_counted(kit, log)

  gap_adds_nothing(books.today(), kit, log, books.today().number * 86_400, books.now)
}
