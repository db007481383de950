test "the medians agree on an odd count" {
  expect lower([9, 1, 2]) == 2 and upper([9.0, 1.0, 2.0]) == 2.0 and midway([9.0, 1.0, 2.0]) == 2.0
}

test "each has its own rule for an even count" {
  expect lower([9, 1, 4, 2]) == 2
  expect upper([9.0, 1.0, 4.0, 2.0]) == 4.0
  expect midway([9.0, 1.0, 4.0, 2.0]) == 3.0
}

test "no readings have no median" { expect upper([]) is none and midway([]) is none }
