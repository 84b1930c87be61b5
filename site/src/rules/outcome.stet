// The headline estimate: the share who gave some answer to a question, or the average answer.
import unicode
import ./numbers { DecimalSign }
import ./plan { Marked }
import ./raking { Run }
import ./sample { Sample }
import ./silence { cells_of, is_blank_or_na }
import ./study { Study }
import ./survey { Survey }
import ./weights { Weight }

// A column with more different answers than this is free text.
const max_answers = 12

// Under a heading that ends in "id", any more than this are identifiers.
const max_id_answers = 3

// Without an `answer`, it's the column's average.
pub data Outcome { column: Size, label: Text, answer: Text? }

pub fn Outcome.is_share(self) -> Bool { @answer is not none }

// How all the figures of one estimate are written.
pub type Notation = percent | plain | small(decimals: Int)

const max_decimals = 12

// An average is small if the mean size of its `values` is above 0 and under 0.1. It then gets the
// decimals that give that mean three significant digits.
pub fn Outcome.notation(self, values: [F64?]) -> Notation {
  if @is_share() { return :percent }
  sizes = values.filter_map(value => value?.abs())
  if sizes.all(size => size == 0.0) { return :plain }
  mean = sizes.sum() / F64(sizes.size)

  // Rounding takes out what's only an error in adding floats.
  if mean.round_to(max_decimals) >= 0.1 { return :plain }
  var decimals = max_decimals
  while (mean * 10.0.powi(decimals)).round() >= 1000.0 { decimals -= 1 }
  :small(decimals)
}

// Writes an estimate, or a difference between two, with as many decimals as its size deserves.
pub fn Notation.amount_text(self, amount: F64) -> Text {
  if self is :small(decimals) { return amount.to_fixed(decimals) }
  if amount.abs() >= 1000.0 { return amount.round().to_int_clamped().with_commas() }
  amount.to_fixed(if self == :percent or amount.abs() >= 10.0 { 1 } else { 2 })
}

pub fn Notation.value_text(self, value: F64) -> Text {
  if self == :percent { "{@amount_text(value)}%" } else { @amount_text(value) }
}

// Lists what can be estimated from the columns that aren't raked on.
pub fn choices(study: Study, marks: [Marked]) -> List<Outcome> {
  raked = study.trait_names().filter_map(name => study.survey.find_column(name))
  var outcomes = List<Outcome>()
  for column in 0..study.survey.columns.size {
    if not raked.has(column) { outcomes.append(choices_in(study.survey, column, marks)) }
  }

  // An outcome is chosen by its label, and a heading with one answer can read like another's.
  var taken = Set<Text>()
  for edit outcome in outcomes {
    while not taken.add(outcome.label) { outcome.label.add(" (column {outcome.column + 1})") }
  }

  outcomes
}

// The outcome to open on. A column that only numbers the rows is the last resort.
pub fn opening(outcomes: [Outcome], survey: Survey) -> Outcome? {
  outcomes.first_where(outcome => not counts_up(survey, outcome.column)) else outcomes.first()
}

// A count may go on from 999 to 1,000 or to 1.000.
fn counts_up(survey: Survey, column: Size) -> Bool {
  survey.rows.size > 1 and DecimalSign.all.any(sign => {
    first = numbers.read(survey.rows[0][column], sign: sign) else return false
    for at, row in survey.rows {
      number = numbers.read(row[column], sign: sign) else return false
      if not (number - first).is_near(F64(at), 1e-9) { return false }
    }

    true
  })
}

fn ends_in_id(heading: Str) -> Bool {
  heading.lower_ascii().replace("_", " ").words().list().last() == "id"
}

fn choices_in(survey: Survey, column: Size, marks: [Marked]) -> List<Outcome> {
  heading = survey.columns[column]
  is_about_id = ends_in_id(heading)
  var spellings = Map<Text, Text>(), answered = 0, numeric = 0
  for cell in cells_of(survey, column, marks) {
    if is_blank_or_na(cell) { continue }
    answered += 1
    if numbers.read(cell) is not none { numeric += 1 }
    if spellings.size <= max_answers { _ = spellings.get_or_insert(unicode.name_key(cell), cell) }

    if is_about_id and spellings.size > max_id_answers { return [] }
  }

  is_flag = spellings.all((key, _) => key == "0" or key == "1")
  var outcomes = List<Outcome>()
  if numeric * 2 > answered and not is_flag {
    outcomes.push(Outcome { column, label: "{heading} (average)", answer: none })
  }

  if spellings.size <= max_answers {
    // A headline is usually about those who said yes.
    for key in spellings.keys().sorted_by(key => (key is not ("yes" | "y" | "true" | "1"), key)) {
      outcomes.push(Outcome { column, label: "{heading}: {spellings[key]}", answer: key })
    }
  }

  outcomes
}

// Each response's value, which for a share is 100 or 0. It's none for someone who didn't answer.
pub fn Outcome.values(self, survey: Survey, marks: [Marked]) -> List<F64?> {
  cells = cells_of(survey, @column, marks)
  sign = numbers.decimal_sign_of(cells)
  cells.map(cell => @value_of(cell, sign))
}

fn Outcome.value_of(self, cell: Str, sign: DecimalSign) -> F64? {
  if is_blank_or_na(cell) { return none }
  wanted = @answer else return numbers.read(cell, sign: sign)
  if unicode.name_key(cell) == wanted { 100.0 } else { 0.0 }
}

// Says which answers an average leaves out, and how it reads any that could mean two things.
pub fn Outcome.caveats(self, survey: Survey, marks: [Marked]) -> List<Text> {
  if @is_share() { return [] }
  answers = cells_of(survey, @column, marks).filter(cell => not is_blank_or_na(cell))
  unread = answers.filter(cell => numbers.read(cell) is none)
  var caveats = List<Text>()
  if unread.first() is some(example) {
    caveats.push(
      if unread.size == 1 {
        "Leaves out 1 answer that isn't a number: “{example}”"
      } else {
        "Leaves out {unread.size.with_commas()} answers that aren't numbers, such as “{example}”"
      }
    )
  }

  doubtful = answers.first_where(cell => numbers.read(cell) != numbers.read(cell, sign: :comma))
  if doubtful is some(cell)
      and numbers.read(cell, sign: numbers.decimal_sign_of(answers)) is some(value) {
    caveats.push("Reads “{cell}” as {value.without_exponent()}")
  }

  caveats
}

// A group's answers, added up once so that each step's estimate is quick.
pub data Sums { answered: F64 = 0.0, values: F64 = 0.0, squares: F64 = 0.0 }

pub fn sum_by_group(sample: Sample, values: [F64?]) -> List<Sums> {
  var by_group = List.filled(sample.groups.size, Sums {})
  for response, group in sample.group_of {
    value = values[response] else continue
    edit sums = by_group[group]
    sums.answered += 1.0
    sums.values += value
    sums.squares += value * value
  }

  by_group
}

// `margin` is a rough 95% margin of error, from the effective size of those who answered.
pub data Estimate { value: F64, margin: F64 }

pub fn over_run(run: Run, values: [F64?]) -> List<Estimate> {
  by_group = sum_by_group(run.sample, values)
  run.steps.map(step => estimate(by_group, step.weights))
}

// Someone must have answered, as they have for every outcome that `choices` lists.
pub fn estimate(by_group: [Sums], group_weights: [Weight]) -> Estimate {
  var total = 0.0, weight_squares = 0.0, values = 0.0, squares = 0.0
  for at, sums in by_group {
    weight = weights.multiple(group_weights[at])
    total += weight * sums.answered
    weight_squares += weight * weight * sums.answered
    values += weight * sums.values
    squares += weight * sums.squares
  }

  mean = values / total
  variance = max(0.0, squares / total - mean * mean)
  Estimate { value: mean, margin: 1.96 * (variance * weight_squares).sqrt() / total }
}
