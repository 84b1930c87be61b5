import ./fixtures { village }

const raked: List<Weight> = [400_000, 1_000_000, 1_600_000, 4_000_000]

test "each tile's area is its share of the weight" {
  tiling = lay_out(village(), raked, 0, 1)
  expect tiling.columns.map(it => (it.span.start, it.span.length, it.target_end))
    == [(0.0, 44.0, 50.0), (44.0, 56.0, 100.0)]
  expect tiling.tiles.map(tile => tile.share().round_to(6)) == [20.0, 24.0, 40.0, 16.0]
  expect tiling.tiles.map(tile => tile.down.start.round_to(2)) == [0.0, 45.45, 0.0, 71.43]
  expect tiling.tiles.map(tile => tile.responses) == [[6, 7], [0, 1, 2, 3, 4, 5], [9], [8]]
}

test "one trait gives whole columns, each with its average weight" {
  tiles = lay_out(village(), raked, 0, 0).tiles
  expect tiles.map(tile => (tile.down.length, tile.mean_weight)) == [(100.0, 0.55), (100.0, 2.8)]
}

test "each response gets one dot, with those of its own group and look" {
  answers: List<F64?> = [100.0, 0.0, none, 100.0, 0.0, 0.0, 100.0, 0.0, 0.0, 0.0]
  clusters = scatter(village(), [0, 1, 2, 3, 6], answers)
  expect clusters.map(it => (it.group, it.look))
    == [(0, :solid), (0, :hollow), (0, :faint), (1, :solid)]
  expect clusters[0].path == "M50.0 10.0h.01M35.4 70.0h.01"
}

// Nine of the twelve gave an age, so the young should end at 60% of 75%.
test "those with no answer come last, and the targets divide the others" {
  sample = fixtures.sample_of(fixtures.ageless_responses("NA"), fixtures.village_shares)
  columns = lay_out(sample, [1; 6], 1, 0).columns
  expect columns.map(it => (it.name, it.span.start.round(), it.target_end))
    == [("Young", 0.0, 45.0), ("Old", 33.0, 75.0), ("No answer", 75.0, 100.0)]
  expect lay_out(sample, [1; 6], 0, 1).tiles.map(tile => tile.responses.size) == [3, 3, 2, 1, 2, 1]
}

expect name_spans([25.0, 75.0], 20.0).map(span => span.length) == [25.0, 75.0]
expect name_spans([1.0, 1.0, 98.0], 20.0).map(span => span.start) == [0.0, 20.0, 40.0]

test "names fill the width, and each has its least room or an equal part" (
  first: u8,
  others: List<u8>,
) {
  parts = ([first] + others).map(part => F64(part) + 0.01)
  spans = name_spans(parts.map(part => 100.0 * part / parts.sum()), 6.0)
  expect spans.sum(span => span.length).is_near(100.0, 1e-6)
  expect spans.all(span => span.length >= min(6.0, 100.0 / F64(parts.size)) - 1e-9)
}

test "every row is listed, even one that the first column lacks, and is wrapped between words" {
  sample = fixtures.sample_of(
    "Sex,Area\nWomen,Hills\nMen,Remote Kaberamaido villages\nWomen,Kyankwanzi-Kiboga\nMen,",
    "Sex,Women,50\nSex,Men,50\nArea,Hills,30\nArea,Remote Kaberamaido villages,30\nArea,Kyankwanzi-Kiboga,40",
  )
  rows = lay_out(sample, [1; 4], 0, 1).rows
  expect rows.map(row => row.lines.join("/"))
    == ["Hills", "Remote/Kaberamaido/villages", "Kyankwanzi-Kiboga", "No answer"]
  expect rows.map(row => row.first_tile?.start) == [0.0, none, 50.0, none]
  expect row_spans(rows, 10).map(span => span.length) == [30.0, 30.0, 30.0, 10.0]
  expect lay_out(sample, [1; 4], 1, 1).rows.is_empty()
}
