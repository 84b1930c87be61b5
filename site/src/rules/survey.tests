fn complaint(text: Str) -> Text {
  _ = Survey.read(text) catch problem { return problem.message }
  "none"
}

test "a survey keeps every response in order, repeats and blank cells included" {
  survey = Survey.read(",Region,Age\n1,Town,Old\n1,Town,Old\n3,Hills,")
  expect survey.columns == ["Column 1", "Region", "Age"]
  expect survey.rows == [["1", "Town", "Old"], ["1", "Town", "Old"], ["3", "Hills", ""]]
  expect survey.find_column("AGE") == 2
  expect survey.find_column("Sex") is none
}

expect complaint("") == "Paste a row of headings, and then a row for each response."
expect complaint("Region,Age") == "Paste a row of headings, and then a row for each response."
expect complaint("Age,age\n1,2") == "Two columns are called “age”."
expect complaint("Region,Age\nTown,Old\n\nHills") == "Line 4 has 1 cell, but the headings have 2."

table Remark | text: Str {
  plain      | "dry"
  blank      | ""
  ditto      | `"`
  opening    | `"too far`
  inches     | `a pipe of 5"`
  quoted     | `"fine"`
}

table Ending | text: Str {
  unix       | "\n"
  windows    | "\r\n"
  old_mac    | "\r"
}

type Width = Int where 1 <= it <= 3

test "cells that were copied with their quotes as typed never lose a response" (
  rows: List<[Remark; 3]>,
  width: Width,
  ending: Ending,
) {
  for count in 1..=min(rows.size, 6) {
    lines = rows[..count].map(row => row[..width].map(remark => Text(remark.text)).join("\t"))
    text = (["a\tb\tc"[..width * 2 - 1]] + lines).join(ending.text)
    survey = Survey.read(text) catch _ { continue }
    expect survey.rows.size == lines.count(line => not line.is_blank())
  }
}

// Sound cells, some of which could mislead the guess at a separator, and stray quotes.
table Piece | text: Str {
  word      | "dry"
  blank     | ""
  list      | "far, steep, dark"
  broken    | "\"dry\nfar\""
  gap       | "\"\n\""
  ditto     | `"`
  opening   | `"too far`
  inches    | `a pipe of 5"`
}

// The headings, responses and cells of several lines, or else the refusal.
fn reading_of(text: Str, ending: Ending) -> (List<List<Text>>, Spill?, Text?) {
  survey = Survey.read(text) catch problem { return ([], none, problem.message) }
  rows = ([survey.columns] + survey.rows).map(row => row.map(it => it.replace(ending.text, "\n")))
  (rows, survey.spill, none)
}

// A spreadsheet may break the lines inside a cell with LF, whatever it ends its rows with.
test "a table gives the same rows or the same refusal, however its lines end" (
  rows: List<[Piece; 3]>,
  width: Width,
  has_lf_in_cells: Bool,
) {
  for separator in [",", "\t", ";"] {
    for count in 1..=min(rows.size, 5) {
      lines = [["a", "b", "c"][..width].join(separator)]
        + rows[..count].map(row => row[..width].map(piece => Text(piece.text)).join(separator))
      for ending in Ending.all {
        text = if has_lf_in_cells {
          lines.join(ending.text)
        } else {
          lines.join("\n").replace("\n", ending.text)
        }

        expect reading_of(text, ending) == reading_of(lines.join("\n"), :unix)
      }
    }
  }
}

test "a cell keeps the line breaks that it was written with" (
  breaks: List<Ending>,
  ending: Ending,
) {
  cell = "dry" + breaks.map(it => "{it.text}far").join("")
  text = ["a,b", "\"{cell}\",\"{cell}\"", "", "x,\"{cell}\""].join(ending.text)
  expect Survey.read(text).rows == [[cell, cell], ["x", cell]]
}

// Each remark is sound and may have two lines. The last is in the first ditto mark's own row.
test "ditto marks are refused at the line of the first, whatever comes before it" (
  are_broken: List<Bool>,
  ending: Ending,
) {
  separator = each(",", "\t", ";")
  remarks = ([false] + are_broken).map(it => if it { Piece.broken.text } else { Piece.word.text })
  before = "a|b\n" + remarks.join("|x\n") + "|"
  text = "{before}\"\nx|y\nx|\"\nx|y".replace("|", separator).replace("\n", ending.text)
  expect complaint(text).starts_with("Line {before.lines().size} opens a quote")
}

test "a properly quoted remark of several lines is one response" {
  separator = each(",", "\t", ";")
  remark = each("dry\nfar", "dry, hot\nfar, steep, \"\"unsafe\"\"; dark", "\ndry")
  survey = Survey.read(["Region", "Remark\nTown", "\"{remark}\"\nHills", "none"].join(separator))
  expect survey.rows.map(row => row[0]) == ["Town", "Hills"]
}

expect complaint("a\tb\n\t\"\n\"\t\nx\ty") == "Line 2 has 3 cells, but the headings have 2."

test "the limit on responses is exact" {
  expect complaint("Region\n" + "Town\n".repeat(50_000)) == "none"
  expect complaint("Region\n" + "Town\n".repeat(50_001))
    == "This page takes up to 50,000 responses."
}
