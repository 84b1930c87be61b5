// The responses as they were pasted: a row of headings, and then a row for each respondent.
import unicode
import ./dittos
import ./pasted { Row, Unreadable }

// The page rakes as soon as it's asked to, and would keep someone waiting with more than this.
pub const max_responses = 50_000

// How many cells run over several lines, and where the first of them begins.
pub data Spill { cells: Int, first_line: Int }

pub type Survey {
  pub readonly columns: List<Text>,
  pub readonly rows: List<List<Text>>,
  pub readonly spill: Spill?,
}
  claim 1 <= @rows.size <= max_responses
  claim every row in @rows { row.size == @columns.size }

pub fn Survey.read(text: Str) -> Survey fails Unreadable {
  // Each row under the headings is one response, in its own place and with its own cells.
  claim if succeeds and pasted.read_rows(text) returns lines {
    lines.size >= 1 and result.rows == lines[1..].map(line => line.cells)
  }

  lines = pasted.read_rows(text)
  if lines.size < 2 {
    fail Unreadable { message: "Paste a row of headings, and then a row for each response." }
  }

  if lines.size - 1 > max_responses {
    fail Unreadable { message: "This page takes up to {max_responses.with_commas()} responses." }
  }

  columns = read_headings(lines[0])
  var rows = List<List<Text>>()
  for row in lines[1..] {
    if row.cells.size != columns.size {
      found = row.cells.size.with_noun("cell", "cells")
      fail Unreadable {
        message: "Line {row.line} has {found}, but the headings have {columns.size}.",
      }
    }

    dittos.refuse_lone_spill(row)
    rows.push(row.cells)
  }

  Survey { columns, rows, spill: spill_in(lines) }
}

fn spill_in(lines: [Row]) -> Spill? {
  first = try lines.find_where(row => row.spilled > 0)
  Spill { cells: lines.sum(row => Int(row.spilled)), first_line: lines[first].line }
}

fn read_headings(row: Row) -> List<Text> fails Unreadable {
  var columns = List<Text>(), seen = Set<Text>()
  for at, cell in row.cells {
    name: Text = if cell.is_empty() { "Column {at + 1}" } else { cell }
    if not seen.add(unicode.name_key(name)) {
      fail Unreadable { message: "Two columns are called “{name}”." }
    }

    columns.push(name)
  }

  columns
}

// How a column first spells an answer, if anyone gave it.
pub fn Survey.find_answer(self, column: Size, answer: Str) -> Text? {
  key = unicode.name_key(answer)
  (try @rows.first_where(row => unicode.name_key(row[column]) == key))[column]
}

// Finds a column by its heading, ignoring case.
pub fn Survey.find_column(self, name: Str) -> Size? {
  claim match result {
    some(at) => at < @columns.size and unicode.name_key(@columns[at]) == unicode.name_key(name)
    none => every column in @columns { unicode.name_key(column) != unicode.name_key(name) }
  }

  @columns.find_where(column => unicode.name_key(column) == unicode.name_key(name))
}
