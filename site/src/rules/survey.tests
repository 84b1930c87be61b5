fn complaint(text: Str) -> Text {
  _ = Survey.read(text) catch problem { return problem.message }
  "none"
}

test "a survey keeps every response in order, repeats and blank cells included" {
  survey = Survey.read(",Region,Age\n1,Town,Old\n1,Town,Old\n3,Hills,")
  expect survey.columns == ["Column 1", "Region", "Age"]
  expect survey.rows == [["1", "Town", "Old"], ["1", "Town", "Old"], ["3", "Hills", ""]]
  expect survey.find_column("AGE") == 2
  expect survey.find_column("Sex") is none
}

expect complaint("") == "Paste a row of headings, and then a row for each response."
expect complaint("Region,Age") == "Paste a row of headings, and then a row for each response."
expect complaint("Age,age\n1,2") == "Two columns are called “age”."
expect complaint("Region,Age\nTown,Old\n\nHills") == "Line 4 has 1 cell, but the headings have 2."

table Remark | text: Str {
  plain      | "dry"
  blank      | ""
  ditto      | `"`
  opening    | `"too far`
  inches     | `a pipe of 5"`
  quoted     | `"fine"`
}

test "cells that were copied with their quotes as typed never lose a response" (
  rows: List<[Remark; 3]>,
  width: Width,
) {
  for count in 1..=min(rows.size, 6) {
    lines = rows[..count].map(row => row[..width].map(remark => Text(remark.text)).join("\t"))
    survey = Survey.read((["a\tb\tc"[..width * 2 - 1]] + lines).join("\n")) catch _ { continue }
    expect survey.rows.size == lines.count(line => not line.is_blank())
  }
}

type Width = Int where 2 <= it <= 3

test "a properly quoted remark of several lines is one response" {
  separator = each(",", "\t", ";")
  remark = each("dry\nfar", "dry, hot\nfar, steep, \"\"unsafe\"\"; dark", "\ndry")
  survey = Survey.read(["Region", "Remark\nTown", "\"{remark}\"\nHills", "none"].join(separator))
  expect survey.rows.map(row => row[0]) == ["Town", "Hills"]
}

expect complaint("a\tb\n\t\"\n\"\t\nx\ty") == "Line 2 has 3 cells, but the headings have 2."

test "the limit on responses is exact" {
  expect complaint("Region\n" + "Town\n".repeat(50_000)) == "none"
  expect complaint("Region\n" + "Town\n".repeat(50_001))
    == "This page takes up to 50,000 responses."
}
