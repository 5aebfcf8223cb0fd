test "an amount fits only if every resource does" {
  limit = Resources { cpu: 4, memory: 8, storage: 2 }
  expect limit.fits_within(limit)
  expect not Resources { cpu: 5 }.fits_within(limit)
  expect not Resources { memory: 9 }.fits_within(limit)
  expect not Resources { storage: 3 }.fits_within(limit)
}

test "room in one resource doesn't make up for an excess of another" {
  wanted = Resources { cpu: 9, memory: 1, storage: 5 }
  expect wanted.excess_over(Resources { cpu: 4, memory: 8, storage: 5 }) == Resources { cpu: 5 }
}

test "a sum that is too large to count is none" {
  most = Resources { storage: Int.max_value() }
  expect most.checked_plus(Resources { cpu: 1 }) == Resources { ..most, cpu: 1 }
  expect most.checked_plus(Resources { storage: 1 }) is none
}
