import ./fixtures { Style, study_of }

fn values_of(cells: [Text]) -> List<F64?> {
  responses = "Region\tAmount" + cells.map(cell => "\nTown\t{cell}").join("")
  study = study_of(responses, "Region,Town,100")
  Answers.read(outcome.choices(study, [])[0], study.survey, []).values
}

fn average_of(cells: [Text]) -> F64 {
  values = values_of(cells).filter_map(value => value)
  values.sum() / F64(values.size)
}

test "an average reads its numbers the way that their column writes them" {
  (cells, average) = each<(List<Text>, F64)>(
    (["1.200,50", "799,50"], 1000.0),
    (["1,125", "0,875", "2,5"], 1.5),
    (["1.200", "799,5"], 999.75),
    (["1 200", "800", "400"], 800.0),
    (["1,25,000", "95,000", "20,000"], 80_000.0),
  )
  expect average_of(cells) == average
}

// The half at the end shows which sign is the decimal one.
test "in any style, each answer is the number that was written" (
  style: Style,
  amounts: List<(i32, Bool)>,
) {
  thousandths = amounts.map(((n, is_whole)) => Int(n) * if is_whole { 1000 } else { 1 }) + [500]
  expect values_of(thousandths.map(n => style.write(n)))
    == thousandths.map(n => some(F64(n) / 1000.0))
}

test "one slip that changes how a column is read doesn't go unmentioned" {
  survey = Survey.read("Income\n1,200\n2,500\n3,000\n12,50")
  income = Outcome { column: 0, label: "Income (average)", answer: none }
  expect Answers.read(income, survey, []).caveats(survey) == ["Reads “1,200” as 1.2"]
}

table Reply | text: Str | is_answer: Bool {
  yes       | "yes"     | true
  number    | "4"       | true
  coded     | "-99"     | true
  nan       | "Nan"     | true
  capitals  | "NA"      | false
  small     | "na"      | false
  mixed     | "Na"      | false
  slashed   | "N/A"     | false
  low_slash | "n/a"     | false
  odd_slash | "N/a"     | false
}

// Each thing that's offered, with its values and its caveats.
fn offered(cells: [Text], marks: List<Marked> = []) -> List<(Text, List<F64?>, List<Text>)> {
  study = study_of("Region\tWell" + cells.map(cell => "\nTown\t{cell}").join(""), "Region,Town,100")
  outcome.choices(study, marks).map(wanted => {
    answers = Answers.read(wanted, study.survey, marks)
    (wanted.label, answers.values, answers.caveats(study.survey))
  })
}

test "however it's written, no answer is just like a blank, and any other answer counts" (
  first: Reply,
  others: List<Reply>,
) {
  replies = [first] + others
  found = offered(replies.map(reply => Text(reply.text)))
  expect found == offered(replies.map(reply => Text(if reply.is_answer { reply.text } else { "" })))
  for reply in replies {
    expect found.any(it => it.0 == "Well: {reply.text}") == reply.is_answer
  }
}

table Code | text: Str {
  zero     | "0"
  one      | "1"
  nines    | "99"
  negative | "-99"
  grouped  | "1,125"
  comma    | "9,9"
  word     | "Refused"
  shouted  | "REFUSED"
  longer   | "Refused twice"
}

test "a marked answer is just like a blank, in its own column alone" (
  replies: List<Code>,
  codes: [(Code, Bool); 3],
) {
  cells = ([codes[0].0] + replies).map(reply => Text(reply.text))
  marks = codes.map(((code, is_own)) => Marked {
    column: if is_own { "WELL" } else { "Well 2" },
    answer: code.text,
  })

  own = codes.filter(it => it.1).map(it => it.0.text.lower_ascii())
  blanked = cells.map(cell => if own.has(cell.lower_ascii()) { Text("") } else { cell })
  expect offered(cells, marks: marks) == offered(blanked)
}

expect offered(["-99", "NA"], marks: [Marked { column: "Well", answer: "-99" }]) == []
