// Lemmas for blame.stet.
part of blame

proof fn fault_is_in_the_log(fault: Fault, kit: Kit, log: [Reading], all: [Day], dark: Int) {
  require every at in 0..all.size {
    all[at].number == all[0].number + at and all[at].comes_from(kit, log)
  }

  require is_dark_after(fault, kit, all, dark)
  claim went_dark_after(fault, kit, log, all[dark].number)

  evidence.judgments_rest_on_the_log(kit, log, all[dark])
  if dark >= 1 { evidence.judgments_rest_on_the_log(kit, log, all[dark - 1]) }
  if dark >= 2 { evidence.judgments_rest_on_the_log(kit, log, all[dark - 2]) }
}

pub proof fn blame_rests_on_the_log(
  kit: Kit,
  log: [Reading],
  all: [Day],
  scope: Scope,
  found: Blame,
) {
  require every at in 0..all.size {
    all[at].number == all[0].number + at and all[at].comes_from(kit, log)
  }

  require found.weighs(kit, all, scope)
  claim found.rests_on(kit, log, all[scope.first..scope.end])

  (first, end) = (scope.first, scope.end)
  prove every at in first..end { all[first..end][at - first] == all[at] }
  prove every at in first..end {
    every run in all[at].runs { run.ended / 86_400 == all[at].number }
  }

  prove every at in first..end {
    if is_dark_after(:weak, kit, all, at) { went_dark_after(:weak, kit, log, all[at].number) }
  } by {
    fault_is_in_the_log(:weak, kit, log, all, at)
  }

  prove every at in first..end {
    if is_dark_after(:heavy, kit, all, at) { went_dark_after(:heavy, kit, log, all[at].number) }
  } by {
    // This is the same argument as for weak charging.
    fault_is_in_the_log(:heavy, kit, log, all, at)
  }

  prove every at in first..end {
    evidence.is_dark(all[at]) == evidence.went_dark(kit, log, all[at].number)
  } by {
    // A day's tally of dark time is the log's.
    evidence.judgments_rest_on_the_log(kit, log, all[at])
  }
}
