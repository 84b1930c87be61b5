import ./fixtures { Style, study_of, village, village_responses, village_shares }

fn labels(responses: Str) -> List<Text> {
  study = study_of(responses, "Region,Town,100")
  choices(study, []).map(outcome => outcome.label)
}

fn village_estimate(label: Str, by_group: [Weight]) -> Estimate {
  study = study_of(village_responses, village_shares)
  outcome = choices(study, []).first_where(it => it.label == label) else panic("no such outcome")
  estimate(sum_by_group(village(), outcome.values(study.survey, [])), by_group)
}

expect labels("Region,Well\nTown,No\nTown,Yes\nTown,yes\nTown,NA") == ["Well: Yes", "Well: No"]
expect labels("Region,Well\nTown,0\nTown,1") == ["Well: 1", "Well: 0"]
expect labels("Region,Goats\nTown,2\nTown,3") == ["Goats (average)", "Goats: 2", "Goats: 3"]
expect labels("Household ID,Region,Notes\n7,Town,\n8,Town,\n9,Town,\n10,Town,") == []

test "free text can't be estimated, but numbers with a few stray words can" {
  var responses = "Region,Remark,Goats\nTown,none,unsure"
  for n in 0..20 { responses.add("\nTown,remark {n},{n}") }
  expect labels(responses) == ["Goats (average)"]
}

test "a share is weighted, and its margin widens with unequal weights" {
  equal = village_estimate("Water: yes", [1, 1, 1, 1])
  expect equal.value.is_near(60.0, 1e-9) and equal.margin.is_near(30.364, 0.001)

  // Five old townspeople at 0.4 and one young one at 1 have water. The effective size is 4.647.
  raked = village_estimate("Water: yes", [400_000, 1_000_000, 1_600_000, 4_000_000])
  expect raked.value.is_near(30.0, 1e-9) and raked.margin.is_near(41.667, 0.001)
}

test "someone who didn't answer is left out of an average, weight and all" {
  raked = village_estimate("Minutes (average)", [400_000, 1_000_000, 1_600_000, 4_000_000])
  expect raked.value.is_near((16.0 + 40.0 + 64.0 + 240.0) / 9.6, 1e-9)
}

test "an answer that's the word average isn't confused with the column's average" {
  expect labels("Region,Score\nTown,2\nTown,2\nTown,average")
    == ["Score (average)", "Score: 2", "Score: average"]
}

test "larger amounts get fewer decimals" {
  spend = Outcome { column: 0, label: "Spend (average)", answer: none }
  notation = spend.notation([1.234, 12.34, 46583.7])
  expect [1.234, 12.34, 46583.7].map(it => notation.value_text(it)) == ["1.23", "12.3", "46,584"]
}

fn notation_of(values: List<F64?>) -> Notation {
  (Outcome { column: 0, label: "Arsenic (average)", answer: none }).notation(values)
}

test notation_of {
  [0.0, none]        => :plain
  [0.0999]           => :small(4)
  [0.09996]          => :small(3)
  [0.009996]         => :small(4)
  [-0.004, 0.004]    => :small(5)
  [0.05, none, 0.15] => :plain
  [1e-300]           => :small(12)
}

// Ten tenths add up to just under 1.
test "an error in adding floats doesn't change an average's decimals" {
  count = each(3, 10, 1000, 50_000)
  expect notation_of(List.filled(count, some(0.1))) == :plain
  expect notation_of(List.filled(count, some(0.01))) == :small(4)
}

test "a rare answer's share is written like any other percentage" {
  rare = Outcome { column: 0, label: "Well: yes", answer: "yes" }
  expect rare.notation([some(100.0)] + List.filled(1999, some(0.0))).value_text(0.05) == "0.1%"
}

fn values_of(cells: [Text]) -> List<F64?> {
  responses = "Region\tAmount" + cells.map(cell => "\nTown\t{cell}").join("")
  study = study_of(responses, "Region,Town,100")
  choices(study, [])[0].values(study.survey, [])
}

fn average_of(cells: [Text]) -> F64 {
  values = values_of(cells).filter_map(value => value)
  values.sum() / F64(values.size)
}

test "an average reads its numbers the way that their column writes them" {
  (cells, average) = each<(List<Text>, F64)>(
    (["1.200,50", "799,50"], 1000.0),
    (["1,125", "0,875", "2,5"], 1.5),
    (["1.200", "799,5"], 999.75),
    (["1 200", "800", "400"], 800.0),
    (["1,25,000", "95,000", "20,000"], 80_000.0),
  )
  expect average_of(cells) == average
}

// The half at the end shows which sign is the decimal one.
test "in any style, each answer is the number that was written" (
  style: Style,
  amounts: List<(i32, Bool)>,
) {
  thousandths = amounts.map(((n, is_whole)) => Int(n) * if is_whole { 1000 } else { 1 }) + [500]
  expect values_of(thousandths.map(n => style.write(n)))
    == thousandths.map(n => some(F64(n) / 1000.0))
}

test "two questions whose answers read the same can each be chosen" {
  expect labels("Region,Source,Source: Other\nTown,Other: well,well")
    == ["Source: Other: well", "Source: Other: well (column 3)"]
}

table Wording | text: Str {
  averaged    | "a (average)"
  answer      | "a"
  doubled     | "a: a"
  numbered    | "a (column 3)"
  number      | "5"
}

// The menu and the page's state know an outcome only by its label.
test "no two outcomes have the same label" (rows: List<[Wording; 3]>) {
  lines = rows.map(row => "\nTown,{row.map(cell => Text(cell.text)).join(",")}")
  listed = labels("Region,Q,Q: a,Q: a: a\nTown,,,{lines.join("")}")
  expect Set.of(listed).size == listed.size
}

test "one slip that changes how a column is read doesn't go unmentioned" {
  survey = Survey.read("Income\n1,200\n2,500\n3,000\n12,50")
  income = Outcome { column: 0, label: "Income (average)", answer: none }
  expect income.caveats(survey, []) == ["Reads “1,200” as 1.2"]
}

table Reply | text: Str | is_answer: Bool {
  yes       | "yes"     | true
  number    | "4"       | true
  coded     | "-99"     | true
  nan       | "Nan"     | true
  capitals  | "NA"      | false
  small     | "na"      | false
  mixed     | "Na"      | false
  slashed   | "N/A"     | false
  low_slash | "n/a"     | false
  odd_slash | "N/a"     | false
}

// Each thing that's offered, with its values and its caveats.
fn offered(cells: [Text], marks: List<Marked> = []) -> List<(Text, List<F64?>, List<Text>)> {
  study = study_of("Region\tWell" + cells.map(cell => "\nTown\t{cell}").join(""), "Region,Town,100")
  choices(study, marks)
    .map(it => (it.label, it.values(study.survey, marks), it.caveats(study.survey, marks)))
}

test "however it's written, no answer is just like a blank, and any other answer counts" (
  first: Reply,
  others: List<Reply>,
) {
  replies = [first] + others
  found = offered(replies.map(reply => Text(reply.text)))
  expect found == offered(replies.map(reply => Text(if reply.is_answer { reply.text } else { "" })))
  for reply in replies {
    expect found.any(it => it.0 == "Well: {reply.text}") == reply.is_answer
  }
}

table Code | text: Str {
  zero     | "0"
  one      | "1"
  nines    | "99"
  negative | "-99"
  grouped  | "1,125"
  comma    | "9,9"
  word     | "Refused"
  shouted  | "REFUSED"
  longer   | "Refused twice"
}

test "a marked answer is just like a blank, in its own column alone" (
  replies: List<Code>,
  codes: [(Code, Bool); 3],
) {
  cells = ([codes[0].0] + replies).map(reply => Text(reply.text))
  marks = codes.map(((code, is_own)) => Marked {
    column: if is_own { "WELL" } else { "Well 2" },
    answer: code.text,
  })

  own = codes.filter(it => it.1).map(it => it.0.text.lower_ascii())
  blanked = cells.map(cell => if own.has(cell.lower_ascii()) { Text("") } else { cell })
  expect offered(cells, marks: marks) == offered(blanked)
}

expect offered(["-99", "NA"], marks: [Marked { column: "Well", answer: "-99" }]) == []

test "in a trait that gives it a share, N/A is a category like any other" {
  sample = fixtures.sample_of("Region\nN/A\nna\nn/a", "Region,NA,50\nRegion,N/A,50")
  expect sample.respondents(0) == [1, 2]
}

// Answers that differ only in case are one answer, and no answer is none.
test "a heading that ends in id hides a column only if it has over three different answers" {
  (heading, is_id) =
    each(("ID", true), ("Has id", true), ("voter_Id", true), ("Paid", false), ("ID type", false))
  different = each(1..=5)
  answers = List.filled_by(different, n => "\nTown,a{n}\nTown,A{n}\nTown,N/A\nTown,").join("")
  expect labels("Region,{heading}{answers}")
    == List.filled_by(if is_id and different > 3 { 0 } else { different }, n => "{heading}: a{n}")
}

fn opens_on(cells: Str, well: Str) -> Text? {
  rows = cells.words().list().map(cell => "\n{cell}\tTown\t{well}")
  study = study_of("Row\tRegion\tWell{rows.join("")}", "Region,Town,100")
  opening(choices(study, []), study.survey)?.label
}

test opens_on {
  "1 2 3", "yes"           => "Well: yes"
  "007 008 009", "yes"     => "Well: yes"
  "999 1,000 1,001", "yes" => "Well: yes"
  "999 1.000 1.001", "yes" => "Well: yes"
  "1 2 3", ""              => "Row (average)"  // Nothing else can be estimated.
  "1 2 4", "yes"           => "Row (average)"
  "3 2 1", "yes"           => "Row (average)"
  "2 4 6", "yes"           => "Row (average)"
  "2 NA 4", "yes"          => "Row (average)"
  "5", "yes"               => "Row (average)"
  "NA NA", ""              => none
}
