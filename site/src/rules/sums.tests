import ./fixtures { village }

// The village's groups are 6 old and 2 young people in town, and 1 old and 1 young in the hills.
test "weights are added up by category" {
  expect total(village(), [1, 10, 100, 1000]) == 1126
  expect tally(village(), [1, 10, 100, 1000], 0) == Tally { parts: [26, 1100, 0], answering: 1126 }
  expect tally(village(), [1, 10, 100, 1000], 1) == Tally { parts: [1020, 106, 0], answering: 1126 }
}
