fn owed_after(volume: Liters, totals: [Liters]) -> Liters {
  var readings: Readings? = none
  for total in totals { readings = record(readings, total) }
  owed(volume, readings)
}

test "a zone is owed what its meter hasn't recorded since its first report" {
  expect owed_after(100, []) == 100
  expect owed_after(100, [5000]) == 100
  expect owed_after(100, [5000, 5030, 5030, 5045]) == 55
}

test "a zone that got too much is owed nothing" {
  expect owed_after(100, [0, 100]) == 0
  expect owed_after(100, [0, Int.max_value()]) == 0
}

test "a total that drops and comes back isn't counted as water" {
  expect owed_after(100, [5000, 5030, 0]) == 70
  expect owed_after(100, [5000, 5030, 0, 5040]) == 60
}

test is_jump {
  5000, 6000, 120, 0s                          => false
  5000, 6001, 120, 0s                          => true
  5000, 6001, 120, 249ms                       => true
  5000, 6001, 120, 250ms                       => false
  5000, 6240, 120, 1m                          => false
  5000, 6241, 120, 1m                          => true
  0, Int.max_value(), 1_000_000_000, 24h * 365 => true
  Int.max_value(), 0, 1, 0s                    => false
}
