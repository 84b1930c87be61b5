import ./fixtures { village }

// The village's groups are 6 old and 2 young people in town, and 1 old and 1 young in the hills.
test "each response gets its group's weight" {
  expect of_responses(village(), [1, 10, 100, 1000]) == [1, 1, 1, 1, 1, 1, 10, 10, 100, 1000]
}

expect written(1) == "0.000001"
expect written(12_050_000) == "12.050000"
