// Lays out a mosaic. Each column is a category of one trait, split by the categories of another, so
// a tile's area is its share of all the weight. Places and lengths are in percent of the mosaic.
import unicode/wrapping
import ./fit
import ./sample { Sample }
import ./sums
import ./weights { Weight }

pub data Span { start: F64, length: F64 }

pub fn Span.middle(self) -> F64 { @start + @length / 2.0 }

// `target_end` is where the column would end if the trait were on target, among those who answered.
pub data Column { name: Text, span: Span, target_end: F64 }

// A row's name is in `lines`. It has a `first_tile` if anyone in the first column is in it.
pub data Row { lines: List<Text>, first_tile: Span? }

// A row's name goes on to a new line between words, past this many letters.
const line_letters = 14.0

// A tile `is_unanswered` if its responses gave no answer to one of the two traits.
pub data Tile {
  column: Size,
  row: Size,
  across: Span,
  down: Span,
  responses: List<Size>,
  mean_weight: F64,
  is_unanswered: Bool,
}

pub fn Tile.share(self) -> F64 { @across.length * @down.length / 100.0 }

pub data Tiling { columns: List<Column>, rows: List<Row>, tiles: List<Tile> }

// If `across` and `down` are the same trait, each column is a single tile, and there are no rows.
pub fn lay_out(sample: Sample, by_group: [Weight], across: Size, down: Size) -> Tiling {
  parts = sums.tally(sample, by_group, across).parts
  columns = lay_out_columns(sample, across, parts)
  var members = Map<(Size, Size), List<Size>>()
  for response, profile in sample.profiles {
    members.get_or_insert((profile[across], profile[down]), []).push(response)
  }

  var tiles = List<Tile>(), filled = List.filled(columns.size, 0.0)
  for (column, row) in members.keys().sorted() {
    responses = members[(column, row)]
    weight = responses.sum(response => by_group[sample.group_of[response]])
    height = 100.0 * F64(weight) / F64(parts[column])
    tiles.push(Tile {
      column,
      row,
      across: columns[column].span,
      down: Span { start: filled[column], length: height },
      responses,
      mean_weight: weights.multiple(weight) / F64(responses.size),
      is_unanswered: column == sample.traits[across].no_answer()
        or row == sample.traits[down].no_answer(),
    })

    filled[column] += height
  }

  rows = if across == down { [] } else { lay_out_rows(sample, down, tiles) }
  Tiling { columns, rows, tiles }
}

fn lay_out_rows(sample: Sample, down: Size, tiles: [Tile]) -> List<Row> {
  in_first = Map.of(tiles.filter(tile => tile.column == 0), tile => (tile.row, tile.down))
  Set.of(tiles.map(tile => tile.row)).keys().sorted().map(row => Row {
    lines: wrapping.at_spaces(
      sample.traits[down].name_at(row),
      line_letters,
      word => F64(word.char_count()),
    ),
    first_tile: in_first.get(row),
  })
}

// Any who gave no answer come last.
fn lay_out_columns(sample: Sample, across: Size, parts: [Int]) -> List<Column> {
  scheme = sample.traits[across]
  whole = F64(parts.sum())
  unanswered = F64(parts[scheme.no_answer()]) / whole
  var columns = List<Column>(), start = 0.0, target_end = 0.0
  for c, category in scheme.categories {
    length = 100.0 * F64(parts[c]) / whole
    target_end += fit.percent(category.target) * (1.0 - unanswered)
    columns.push(Column { name: category.name(), span: Span { start, length }, target_end })
    start += length
  }

  if unanswered > 0.0 {
    span = Span { start, length: 100.0 * unanswered }
    columns.push(Column { name: scheme.name_at(scheme.no_answer()), span, target_end: 100.0 })
  }

  columns
}

// Shares the mosaic's width among its columns' names. Each gets at least `least`, if there's room
// for that, and the names of the wider columns give up the difference.
pub fn name_spans(lengths: [F64], least: F64) -> List<Span> {
  share_out(lengths.map(length => (length, min(least, 100.0 / F64(lengths.size)))))
}

// The same for the height, which has room for `room` lines, and the rows' names.
pub fn row_spans(rows: [Row], room: Int) -> List<Span> {
  require room >= rows.sum(row => row.lines.size)

  share_out(
    rows.map(row => (row.first_tile?.length else 0.0, 100.0 * F64(row.lines.size) / F64(room)))
  )
}

// Each name has the length of what it names, and the length that it's assured of.
fn share_out(names: [(F64, F64)]) -> List<Span> {
  spare = 100.0 - names.sum(((_, assured)) => assured)
  wanted = names.sum(((own, assured)) => max(own - assured, 0.0))
  var spans = List<Span>(), start = 0.0
  for (own, assured) in names {
    length = if own > assured { assured + (own - assured) / wanted * spare } else { assured }
    spans.push(Span { start, length })
    start += length
  }

  spans
}

// A dot shows whether its response gave the answer that's being estimated, another one, or none.
pub type Look = solid | hollow | faint

// The dots of a tile that have the same weight and look, as an SVG path in percent of the tile.
pub data Cluster { group: Size, look: Look, path: Text }

// Steps of the golden ratio keep the dots evenly spread however the tile is stretched, so they
// never have to change places. With no `answers`, they're all solid.
pub fn scatter(sample: Sample, responses: [Size], answers: [F64?]) -> List<Cluster> {
  var clusters = Map<(Size, Look), Cluster>()
  for at, response in responses {
    group = sample.group_of[response]
    look = if answers.is_empty() { Look.solid } else { look_of(answers[response]) }
    x = 100.0 * (0.5 + F64(at) * 0.6180339887).floor_mod(1.0)
    y = 100.0 * (F64(at) + 0.5) / F64(responses.size)
    edit cluster = clusters.get_or_insert((group, look), Cluster { group, look, path: "" })
    cluster.path.add("M{x.to_fixed(1)} {y.to_fixed(1)}h.01")
  }

  clusters.values()
}

fn look_of(answer: F64?) -> Look {
  value = answer else return :faint
  if value > 0.0 { :solid } else { :hollow }
}
