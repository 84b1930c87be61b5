import ./fixtures { study_of }

fn labels(responses: Str) -> List<Text> {
  study = study_of(responses, "Region,Town,100")
  choices(study, []).map(outcome => outcome.label)
}

expect labels("Region,Well\nTown,No\nTown,Yes\nTown,yes\nTown,NA") == ["Well: Yes", "Well: No"]
expect labels("Region,Well\nTown,0\nTown,1") == ["Well: 1", "Well: 0"]
expect labels("Region,Goats\nTown,2\nTown,3") == ["Goats (average)", "Goats: 2", "Goats: 3"]
expect labels("Household ID,Region,Notes\n7,Town,\n8,Town,\n9,Town,\n10,Town,") == []

test "free text can't be estimated, but numbers with a few stray words can" {
  var responses = "Region,Remark,Goats\nTown,none,unsure"
  for n in 0..20 { responses.add("\nTown,remark {n},{n}") }
  expect labels(responses) == ["Goats (average)"]
}

test "an answer that's the word average isn't confused with the column's average" {
  expect labels("Region,Score\nTown,2\nTown,2\nTown,average")
    == ["Score (average)", "Score: 2", "Score: average"]
}

test "two questions whose answers read the same can each be chosen" {
  expect labels("Region,Source,Source: Other\nTown,Other: well,well")
    == ["Source: Other: well", "Source: Other: well (column 3)"]
}

table Wording | text: Str {
  averaged    | "a (average)"
  answer      | "a"
  doubled     | "a: a"
  numbered    | "a (column 3)"
  number      | "5"
}

// The menu and the page's state know an outcome only by its label.
test "no two outcomes have the same label" (rows: List<[Wording; 3]>) {
  lines = rows.map(row => "\nTown,{row.map(cell => Text(cell.text)).join(",")}")
  listed = labels("Region,Q,Q: a,Q: a: a\nTown,,,{lines.join("")}")
  expect Set.of(listed).size == listed.size
}

test "in a trait that gives it a share, N/A is a category like any other" {
  sample = fixtures.sample_of("Region\nN/A\nna\nn/a", "Region,NA,50\nRegion,N/A,50")
  expect sample.respondents(0) == [1, 2]
}

// Answers that differ only in case are one answer, and no answer is none.
test "a heading that ends in id hides a column only if it has over three different answers" {
  (heading, is_id) =
    each(("ID", true), ("Has id", true), ("voter_Id", true), ("Paid", false), ("ID type", false))
  different = each(1..=5)
  answers = List.filled_by(different, n => "\nTown,a{n}\nTown,A{n}\nTown,N/A\nTown,").join("")
  expect labels("Region,{heading}{answers}")
    == List.filled_by(if is_id and different > 3 { 0 } else { different }, n => "{heading}: a{n}")
}

fn opens_on(cells: Str, well: Str) -> Text? {
  rows = cells.words().list().map(cell => "\n{cell}\tTown\t{well}")
  study = study_of("Row\tRegion\tWell{rows.join("")}", "Region,Town,100")
  opening(choices(study, []), study.survey)?.label
}

test opens_on {
  "1 2 3", "yes"           => "Well: yes"
  "007 008 009", "yes"     => "Well: yes"
  "999 1,000 1,001", "yes" => "Well: yes"
  "999 1.000 1.001", "yes" => "Well: yes"
  "1 2 3", ""              => "Row (average)"  // Nothing else can be estimated.
  "1 2 4", "yes"           => "Row (average)"
  "3 2 1", "yes"           => "Row (average)"
  "2 4 6", "yes"           => "Row (average)"
  "2 NA 4", "yes"          => "Row (average)"
  "5", "yes"               => "Row (average)"
  "NA NA", ""              => none
}
