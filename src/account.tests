test "a small current isn't lost to rounding" {
  var meter = Meter(), total = 0
  for _ in 0..600 { total += meter.count(7, 60) }
  expect total == 70 and meter.carry == 0
}

test "each correction is stated under its reason" {
  var account = Account(500)
  account.count(700, 100, capacity: 1_000)
  expect account.estimate == 1_000 and account.at_limits == -100

  account.count(0, 300, capacity: 1_000)
  account.reset_to_full(1_000)
  expect account.estimate == 1_000 and account.at_full == 300

  account.count(0, 950, capacity: 1_000)
  account.reset_to_empty()
  account.count(0, 20, capacity: 1_000)
  expect account.estimate == 0 and account.at_cutoff == -50 and account.at_limits == -80
  expect (account.charge_in, account.charge_out, account.correction()) == (700, 1_370, 170)
}
