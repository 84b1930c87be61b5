// Reads rows as people paste them, from a spreadsheet or a CSV file.
import csv
import unicode

// Pasted text that can't be used, with a sentence that tells its author what to mend.
pub data Unreadable { message: Text }

// A row begins on `line`, and `spilled` of its cells run over several lines.
pub data Row { line: Int, cells: List<Text>, spilled: Size }

// Returns the rows that aren't blank, with their cells trimmed.
pub fn read_rows(text: Str) -> List<Row> fails Unreadable {
  (plain, endings) = with_line_feeds(text)
  separator = separator_of(plain)
  leniency = csv.Leniency { quotes: :allow_bare, trim_around_quotes: separator != '\t' }
  repaired = csv.repair(plain, separator, leniency)
  var reader = csv.reader(repaired, separator), rows = List<Row>()
  loop {
    has_row = reader.next() catch error {
      fail Unreadable { message: "Line {error.line} can't be read: {error.kind.message()}." }
    }

    if not has_row { return rows }
    if find_swallowed_rows(reader.row, separator) is some(at) {
      fail runaway_quote(reader.line + reader.row[..at].sum(cell => count_breaks(cell)))
    }

    // Two ditto marks read as a quoted tab or line break, and their row isn't blank.
    has_dittos = reader.row.any(cell => cell.has(separator) or cell.has('\n'))
    cells = as_written(reader.row, endings[reader.line - 1..])
    if has_dittos or cells.any(cell => not cell.is_empty()) {
      rows.push(Row { line: reader.line, cells, spilled: reader.row.count(cell => cell.has('\n')) })
    }
  }
}

pub fn runaway_quote(line: Int) -> Unreadable {
  Unreadable {
    message: "Line {line} opens a quote that runs over the rows below it. Take out the quote mark, or the line break that it covers.",
  }
}

const line_breaks = ascii_set("\r\n")

// The longest comes first. A CR LF that has been converted twice is CR CR LF.
const line_endings: List<Str> = ["\r\r\n", "\r\n", "\r", "\n"]

// Ends every line in LF, so that no rule has to know of the other endings, and lists what each line
// ended in before.
fn with_line_feeds(text: Str) -> (Text, List<Str>) {
  var plain = "", endings = List<Str>(), rest = text
  while rest.bytes.find_in(line_breaks) is some(at) {
    ending =
      line_endings.first_where(it => rest[at..].starts_with(it)) else panic("a line ends here")
    plain.add("{rest[..at]}\n")
    endings.push(ending)
    rest = rest[at + ending.size..]
  }

  plain.add(rest)
  (plain, endings)
}

// Trims a row's cells and gives them back their own line breaks, since they're exported as they
// came. `endings` begins with that of the row's first line.
fn as_written(cells: [Text], endings: [Str]) -> List<Text> {
  var breaks = 0
  cells.map(cell => {
    if not cell.has('\n') { return Text(unicode.trim(cell)) }
    var written = ""
    for at, line in cell.split('\n').list() {
      if at > 0 {
        written.add(endings[breaks])
        breaks += 1
      }

      written.add(line)
    }

    Text(unicode.trim(written))
  })
}

fn count_breaks(cell: Str) -> Int { cell.bytes.count(byte => byte == '\n') }

// A spreadsheet puts tabs between its cells and leaves their commas unquoted, which can fool the
// guess. If the first line has nothing to split it, there's just one column.
fn separator_of(text: Str) -> csv.Separator {
  lines = text.lines().filter(line => not unicode.trim(line).is_empty())
  [first, second, ..] = lines else return csv.guess_separator(text)
  is_one_column = not first.bytes.any(byte => byte is ',' | ';' | '|' | '"')
  if is_one_column or (first.trim().has('\t') and second.has('\t')) { return '\t' }
  csv.guess_separator(text)
}

// Two stray quotes make one cell of all that's between them, which then has a line break and a
// whole row's separators. Returns the position of that cell.
fn find_swallowed_rows(cells: [Text], separator: csv.Separator) -> Size? {
  quoted_separators = cells.sum(cell => cell.bytes.count(byte => byte == separator))
  if quoted_separators < max(cells.size - 1, 1) { return none }
  first = try cells.find_where(cell => could_be_rows(cell, separator))

  // A real remark may come before the stray quote, in the same row.
  cells.find_where(cell => could_be_rows(cell, separator) and cell.has(separator)) else first
}

// Real remarks have commas, so in a CSV file it takes a quote that stood alone.
fn could_be_rows(cell: Str, separator: csv.Separator) -> Bool {
  cell.cut('\n') is (first_line, some(_))
    and (separator == '\t' or first_line.cut(separator).0.is_blank())
}
