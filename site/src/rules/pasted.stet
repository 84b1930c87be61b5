// Reads rows as people paste them, from a spreadsheet or a CSV file.
import csv
import unicode
import ./dittos

// Pasted text that can't be used, with a sentence that tells its author what to mend.
pub data Unreadable { message: Text }

// A row begins on `line`, and `spilled` of its cells run over several lines.
pub data Row { line: Int, cells: List<Text>, spilled: Size }

// Returns the rows that aren't blank, with their cells trimmed.
pub fn read_rows(text: Str) -> List<Row> fails Unreadable {
  (plain, endings) = with_line_feeds(text)
  separator = separator_of(plain)
  leniency = csv.Leniency { quotes: :allow_bare, trim_around_quotes: separator != '\t' }
  repaired = csv.repair(plain, separator, leniency)
  var reader = csv.reader(repaired, separator), rows = List<Row>()
  loop {
    has_row = reader.next() catch error {
      fail Unreadable { message: "Line {error.line} can't be read: {error.kind.message()}." }
    }

    if not has_row { return rows }
    dittos.refuse_swallowed_rows(reader.row, separator, reader.line)
    cells = as_written(reader.row, endings[reader.line - 1..])
    if cells.any(cell => not cell.is_empty()) or dittos.are_in_blank_row(reader.row, separator) {
      rows.push(Row { line: reader.line, cells, spilled: reader.row.count(cell => cell.has('\n')) })
    }
  }
}

const line_breaks = ascii_set("\r\n")

// The longest comes first. A CR LF that has been converted twice is CR CR LF.
const line_endings: List<Str> = ["\r\r\n", "\r\n", "\r", "\n"]

// Ends every line in LF, so that no rule has to know of the other endings, and lists what each line
// ended in before.
fn with_line_feeds(text: Str) -> (Text, List<Str>) {
  var plain = "", endings = List<Str>(), rest = text
  while rest.bytes.find_in(line_breaks) is some(at) {
    ending =
      line_endings.first_where(it => rest[at..].starts_with(it)) else panic("a line ends here")
    plain.add("{rest[..at]}\n")
    endings.push(ending)
    rest = rest[at + ending.size..]
  }

  plain.add(rest)
  (plain, endings)
}

// Trims a row's cells and gives them back their own line breaks, since they're exported as they
// came. `endings` begins with that of the row's first line.
fn as_written(cells: [Text], endings: [Str]) -> List<Text> {
  var breaks = 0
  cells.map(cell => {
    if not cell.has('\n') { return Text(unicode.trim(cell)) }
    var written = ""
    for at, line in cell.split('\n').list() {
      if at > 0 {
        written.add(endings[breaks])
        breaks += 1
      }

      written.add(line)
    }

    Text(unicode.trim(written))
  })
}

// A spreadsheet puts tabs between its cells and leaves their commas unquoted, which can fool the
// guess. If the first line has nothing to split it, there's just one column.
fn separator_of(text: Str) -> csv.Separator {
  lines = text.lines().filter(line => not unicode.trim(line).is_empty())
  [first, second, ..] = lines else return csv.guess_separator(text)
  is_one_column = not first.bytes.any(byte => byte is ',' | ';' | '|' | '"')
  if is_one_column or (first.trim().has('\t') and second.has('\t')) { return '\t' }
  csv.guess_separator(text)
}
