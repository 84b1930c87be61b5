import ./fixtures { village }

test "groups are ranked by each response's weight, and not by the group's total" {
  ranked = rank(village(), [400_000, 1_000_000, 1_600_000, 4_000_000])
  expect ranked.map(it => (it.name, it.responses, it.weight, it.share)) == [
    ("Hills · Young", 1, 4.0, 40.0),
    ("Hills · Old", 1, 1.6, 16.0),
    ("Town · Young", 2, 1.0, 20.0),
    ("Town · Old", 6, 0.4, 24.0),
  ]

  expect [1, 3, 10].map(count => share_of_heaviest(ranked, count)) == [40.0, 66.0, 100.0]
}
