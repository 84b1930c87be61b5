import ./fixtures { village }

// The village's groups are 6 old and 2 young people in town, and 1 old and 1 young in the hills.
test "meeting one trait's targets isn't enough" {
  expect not are_on_target(village(), [1, 1, 4, 4], 10_000)
  expect not are_on_target(village(), [4, 14, 4, 14], 10_000)
  expect are_on_target(village(), [10, 45, 60, 90], 100)
}

test "a share that's exactly at the tolerance is within it, on either side" {
  expect is_within(501, 1000, 500_000, 1000) and is_within(499, 1000, 500_000, 1000)
  expect not is_within(501, 1000, 500_000, 999) and not is_within(499, 1000, 500_000, 999)
}
