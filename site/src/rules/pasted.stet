// Reads rows and numbers as people paste them, from a spreadsheet or a CSV file.
import csv
import unicode

// Pasted text that can't be used, with a sentence that tells its author what to mend.
pub data Unreadable { message: Text }

pub data Row { line: Int, cells: List<Text> }

// Returns the rows that aren't blank, with their cells trimmed.
pub fn read_rows(text: Str) -> List<Row> fails Unreadable {
  separator = csv.guess_separator(text)
  leniency = csv.Leniency { quotes: :allow_bare, trim_around_quotes: separator != '\t' }
  repaired = csv.repair(text, separator, leniency)
  var reader = csv.reader(repaired, separator), rows = List<Row>()
  loop {
    has_row = reader.next() catch error {
      fail Unreadable { message: "Line {error.line} can't be read: {error.kind.message()}." }
    }

    if not has_row { return rows }
    cells = reader.row.map(cell => Text(unicode.trim(cell)))
    if cells.any(cell => not cell.is_empty()) { rows.push(Row { line: reader.line, cells }) }
  }
}

// No survey has a larger number, and the squares of these can be added up safely.
const largest_number = 1e15

// Reads 12.5, 12,5, 12.5% or 12,500. A comma is a decimal mark unless it groups thousands.
pub fn read_number(cell: Str) -> F64? {
  digits = (cell.strip_suffix("%") else cell).trim()
  number = try digits.replace(",", if groups_thousands(digits) { "" } else { "." }).to_float()
  if number.abs() > largest_number { return none }
  number
}

fn groups_thousands(digits: Str) -> Bool {
  (whole_part, _) = (digits.strip_prefix("-") else digits).cut('.')
  groups = whole_part.split(',').list()
  first = groups.first() else return false
  1 <= first.size <= 3 and not first.starts_with("0") and groups[1..].all(group => group.size == 3)
}
