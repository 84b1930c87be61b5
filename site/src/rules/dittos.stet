// Ditto marks and other stray quotes are refused if they'd turn whole rows into one cell, since
// those responses would be lost.
import csv
import ./pasted { Row, Unreadable }

// `cells` are those of a row that begins on `line`, before they're trimmed.
pub fn refuse_swallowed_rows(cells: [Text], separator: csv.Separator, line: Int) {
  at = find_swallowed_rows(cells, separator) else return
  fail runaway_quote(line + cells[..at].sum(cell => cell.bytes.count(byte => byte == '\n')))
}

// With one column, there are no separators to tell swallowed rows from a remark's lines. This is
// for responses alone, since a lone heading may have several lines.
pub fn refuse_lone_spill(response: Row) {
  if response.cells.size == 1 and response.spilled > 0 { fail runaway_quote(response.line) }
}

// For a row whose `cells` all trim to nothing. Two ditto marks read as a quoted tab or line break,
// so their row only looks blank, and mustn't be skipped.
pub fn are_in_blank_row(cells: [Text], separator: csv.Separator) -> Bool {
  cells.any(cell => cell.has(separator) or cell.has('\n'))
}

fn runaway_quote(line: Int) -> Unreadable {
  Unreadable {
    message: "Line {line} opens a quote that runs over the rows below it. Take out the quote mark, or the line break that it covers.",
  }
}

// Two stray quotes make one cell of all that's between them, which then has a line break and a
// whole row's separators. Returns the position of that cell.
fn find_swallowed_rows(cells: [Text], separator: csv.Separator) -> Size? {
  quoted_separators = cells.sum(cell => cell.bytes.count(byte => byte == separator))
  if quoted_separators < max(cells.size - 1, 1) { return none }
  first = try cells.find_where(cell => could_be_rows(cell, separator))

  // A real remark may come before the stray quote, in the same row.
  cells.find_where(cell => could_be_rows(cell, separator) and cell.has(separator)) else first
}

// Real remarks have commas, so in a CSV file it takes a quote that stood alone.
fn could_be_rows(cell: Str, separator: csv.Separator) -> Bool {
  cell.cut('\n') is (first_line, some(_))
    and (separator == '\t' or first_line.cut(separator).0.is_blank())
}
