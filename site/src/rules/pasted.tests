fn cells_of(text: Str) -> List<List<Text>> { read_rows(text).map(row => row.cells) }

test "cells can be split by commas, tabs or semicolons" {
  separator = each(",", "\t", ";")
  expect cells_of("a{separator} b \r\n1{separator}2\r\n") == [["a", "b"], ["1", "2"]]
}

test "commas in cells that come from a spreadsheet don't split them" {
  expect cells_of("Region\tHas water, soap, basin\nTown\twater, soap\nHills\twater, basin")
    == [["Region", "Has water, soap, basin"], ["Town", "water, soap"], ["Hills", "water, basin"]]
  expect cells_of("Region\nTown\nHills, north") == [["Region"], ["Town"], ["Hills, north"]]
}

table Phrase | text: Str {
  word       | "water"
  pair       | "water, soap"
  three      | "water, soap, basin"
  clauses    | "dry; far; steep"
  ticked     | "a|b|c"
  decimal    | "4,5"
}

type Width = Int where 1 <= it <= 3

// A lone heading has to be plain, since with a comma in it the text is just like a CSV file.
test "whatever punctuation they have, cells that are copied from a spreadsheet come back" (
  headings: [Phrase; 3],
  first: [Phrase; 3],
  others: List<[Phrase; 3]>,
  width: Width,
) {
  var rows: List<[Phrase; 3]> = [if width == 1 { [Phrase.word; 3] } else { headings }, first]
  rows.extend(others)
  cells = rows.map(row => row[..width].map(phrase => Text(phrase.text)))
  expect cells_of(cells.map(row => row.join("\t")).join("\n")) == cells
}

test "a CSV file can have stray tabs, or a heading of two lines" {
  text = each("\"1.\tRegion\",Age\nTown,Old", "\"Home\nregion\",Age\nTown,Old")
  expect cells_of(text)[1] == ["Town", "Old"]
}

test "blank rows are skipped, and the others keep their line numbers" {
  expect read_rows("a,b\n\n,\n1,2").map(row => row.line) == [1, 4]
}

test "a quote that's never closed is reported with its line" {
  expect read_rows("a,b\n\"1,2") fails Unreadable { .. }
}

test "ditto marks and stray quotes can't swallow the rows between them" {
  text = each(
    "Region\tRemark\nTown\tdry\nTown\t\"\nHills\t\"\nHills\tfar",
    "Region,Remark\nTown,dry\nTown,\"\nHills,\"\nHills,far",
    "Region\tRemark\nTown\t\"too far\nHills\tnone\nHills\tdry\nTown\tthe pipe is 5\"",
  )
  expect read_rows(text) fails Unreadable { .. }
}

expect cells_of("a,b\n\"Hills, north\",2") == [["a", "b"], ["Hills, north", "2"]]
expect cells_of("a\tb\tc\n\t\"x\"\t") == [["a", "b", "c"], ["", "x", ""]]
