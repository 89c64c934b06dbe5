// Lemmas for evidence.stet.
part of evidence

pub proof fn judgments_rest_on_the_log(kit: Kit, log: [Reading], day: Day) {
  require day.comes_from(kit, log)
  claim if is_weak(kit, day) { fell_short(kit, log, day.number) }
  claim allows_for_gaps(kit, log, day.number, credited_for_gaps(kit, day))
  claim if is_heavy(kit, day) { used_too_much(kit, log, day.number) }
  claim is_dark(day) == went_dark(kit, log, day.number)

  // The panel's total for the day is what's left once the earlier days' is taken away.
  midnight = day.number * 86_400
  measures.total_splits(kit, log, :panel, 0, midnight, midnight + 86_400)

  // A day's charge is the difference of two running totals, for the load as for the panel.
  measures.total_splits(kit, log, :load, 0, midnight, midnight + 86_400)
}
