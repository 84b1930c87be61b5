fn complaint(text: Str) -> Text {
  _ = Survey.read(text) catch problem { return problem.message }
  "none"
}

test "a survey keeps every response in order, repeats and blank cells included" {
  survey = Survey.read(",Region,Age\n1,Town,Old\n1,Town,Old\n3,Hills,")
  expect survey.columns == ["Column 1", "Region", "Age"]
  expect survey.rows == [["1", "Town", "Old"], ["1", "Town", "Old"], ["3", "Hills", ""]]
  expect survey.find_column("AGE") == 2
  expect survey.find_column("Sex") is none
}

expect complaint("") == "Paste a row of headings, and then a row for each response."
expect complaint("Region,Age") == "Paste a row of headings, and then a row for each response."
expect complaint("Age,age\n1,2") == "Two columns are called “age”."
expect complaint("Region,Age\nTown,Old\n\nHills") == "Line 4 has 1 cell, but the headings have 2."

test "the limit on responses is exact" {
  expect complaint("Region\n" + "Town\n".repeat(50_000)) == "none"
  expect complaint("Region\n" + "Town\n".repeat(50_001))
    == "This page takes up to 50,000 responses."
}
