import ./fixtures { village }

// The village's groups are 6 old and 2 young people in town, and 1 old and 1 young in the hills.
test "weights are added up by category" {
  expect total(village(), [1, 10, 100, 1000]) == 1126
  expect tally(village(), [1, 10, 100, 1000], 0) == [26, 1100, 0]
  expect tally(village(), [1, 10, 100, 1000], 1) == [1020, 106, 0]
  expect of_responses(village(), [1, 10, 100, 1000]) == [1, 1, 1, 1, 1, 1, 10, 10, 100, 1000]
}

test "meeting one trait's targets isn't enough" {
  expect not are_on_target(village(), [1, 1, 4, 4], 10_000)
  expect not are_on_target(village(), [4, 14, 4, 14], 10_000)
  expect are_on_target(village(), [10, 45, 60, 90], 100)
}

test "a share that's exactly at the tolerance is within it, on either side" {
  expect is_within(501, 1000, 500_000, 1000) and is_within(499, 1000, 500_000, 1000)
  expect not is_within(501, 1000, 500_000, 999) and not is_within(499, 1000, 500_000, 999)
}

expect written(1) == "0.000001"
expect written(12_050_000) == "12.050000"
