// Reads rows as people paste them, from a spreadsheet or a CSV file.
import csv
import unicode

// Pasted text that can't be used, with a sentence that tells its author what to mend.
pub data Unreadable { message: Text }

// A row begins on `line`, and `spilled` of its cells run over several lines.
pub data Row { line: Int, cells: List<Text>, spilled: Size }

// Returns the rows that aren't blank, with their cells trimmed.
pub fn read_rows(text: Str) -> List<Row> fails Unreadable {
  separator = separator_of(text)
  leniency = csv.Leniency { quotes: :allow_bare, trim_around_quotes: separator != '\t' }
  repaired = csv.repair(text, separator, leniency)
  var reader = csv.reader(repaired, separator), rows = List<Row>()
  loop {
    has_row = reader.next() catch error {
      fail Unreadable { message: "Line {error.line} can't be read: {error.kind.message()}." }
    }

    if not has_row { return rows }
    if has_swallowed_rows(reader.row, separator) {
      fail Unreadable {
        message: "Line {reader.line} opens a quote that runs over the rows below it. Take out the quote mark, or the line break that it covers.",
      }
    }

    // Two ditto marks read as a quoted tab or line break, and their row isn't blank.
    has_dittos = reader.row.any(cell => cell.has(separator) or cell.has('\n'))
    cells = reader.row.map(cell => Text(unicode.trim(cell)))
    if has_dittos or cells.any(cell => not cell.is_empty()) {
      spilled = reader.row.count(cell => cell.has('\n') or cell.has('\r'))
      rows.push(Row { line: reader.line, cells, spilled })
    }
  }
}

// A spreadsheet puts tabs between its cells and leaves their commas unquoted, which can fool the
// guess. If the first line has nothing to split it, there's just one column.
fn separator_of(text: Str) -> csv.Separator {
  lines = text.lines().filter(line => not unicode.trim(line).is_empty())
  [first, second, ..] = lines else return csv.guess_separator(text)
  is_one_column = not first.bytes.any(byte => byte is ',' | ';' | '|' | '"')
  if is_one_column or (first.trim().has('\t') and second.has('\t')) { return '\t' }
  csv.guess_separator(text)
}

// Two stray quotes make one cell of all that's between them, which then has a line break and a
// whole row's separators. Real remarks have commas, so there it takes a quote that stood alone too.
fn has_swallowed_rows(cells: [Text], separator: csv.Separator) -> Bool {
  quoted_separators = cells.sum(cell => cell.bytes.count(byte => byte == separator))
  if quoted_separators < max(cells.size - 1, 1) { return false }
  cells.any(cell => {
    cell.cut('\n') is (first_line, some(_))
      and (separator == '\t' or first_line.cut(separator).0.is_blank())
  })
}
