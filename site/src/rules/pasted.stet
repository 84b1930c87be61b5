// Reads rows as people paste them, from a spreadsheet or a CSV file.
import csv
import unicode

// Pasted text that can't be used, with a sentence that tells its author what to mend.
pub data Unreadable { message: Text }

pub data Row { line: Int, cells: List<Text> }

// Returns the rows that aren't blank, with their cells trimmed.
pub fn read_rows(text: Str) -> List<Row> fails Unreadable {
  separator = csv.guess_separator(text)
  leniency = csv.Leniency { quotes: :allow_bare, trim_around_quotes: separator != '\t' }
  repaired = csv.repair(text, separator, leniency)
  var reader = csv.reader(repaired, separator), rows = List<Row>()
  loop {
    has_row = reader.next() catch error {
      fail Unreadable { message: "Line {error.line} can't be read: {error.kind.message()}." }
    }

    if not has_row { return rows }
    cells = reader.row.map(cell => Text(unicode.trim(cell)))
    if cells.any(cell => not cell.is_empty()) { rows.push(Row { line: reader.line, cells }) }
  }
}
