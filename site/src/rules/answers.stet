// Reads the column that's being estimated, as a value for each response.
import unicode
import ./notation { Notation }
import ./numbers { DecimalSign }
import ./outcome { Outcome }
import ./plan { Marked }
import ./silence { cells_of, is_blank_or_na }
import ./survey { Survey }

// An outcome under some marks. For a share, a value is 100 or 0. It's none for someone who didn't
// answer.
pub type Answers {
  pub readonly outcome: Outcome,
  marks: List<Marked>,
  pub readonly values: List<F64?>,
  pub readonly notation: Notation,
}

pub fn Answers.read(outcome: Outcome, survey: Survey, marks: [Marked]) -> Answers {
  cells = cells_of(survey, outcome.column, marks)
  sign = numbers.decimal_sign_of(cells)
  values = cells.map(cell => value_of(outcome, cell, sign))
  notation = Notation.of(outcome, values)
  Answers { outcome, marks, values, notation }
}

fn value_of(outcome: Outcome, cell: Str, sign: DecimalSign) -> F64? {
  if is_blank_or_na(cell) { return none }
  wanted = outcome.answer else return numbers.read(cell, sign: sign)
  if unicode.name_key(cell) == wanted { 100.0 } else { 0.0 }
}

// The same outcome under these marks, unless they take in the answer that's being estimated.
pub fn Answers.under(self, marks: [Marked], survey: Survey) -> Answers? {
  // Reading a long column takes a while.
  if marks == @marks { return self }
  heading = survey.columns[@outcome.column]
  if @outcome.answer is some(answer) and marks.any(it => it.matches(heading, answer)) {
    return none
  }

  Answers.read(@outcome, survey, marks)
}

// Says which answers an average leaves out, and how it reads any that could mean two things.
pub fn Answers.caveats(self, survey: Survey) -> List<Text> {
  if @outcome.is_share() { return [] }
  answers = cells_of(survey, @outcome.column, @marks).filter(cell => not is_blank_or_na(cell))
  unread = answers.filter(cell => numbers.read(cell) is none)
  var caveats = List<Text>()
  if unread.first() is some(example) {
    caveats.push(
      if unread.size == 1 {
        "Leaves out 1 answer that isn't a number: “{example}”"
      } else {
        "Leaves out {unread.size.with_commas()} answers that aren't numbers, such as “{example}”"
      }
    )
  }

  doubtful = answers.first_where(cell => numbers.read(cell) != numbers.read(cell, sign: :comma))
  if doubtful is some(cell)
      and numbers.read(cell, sign: numbers.decimal_sign_of(answers)) is some(value) {
    caveats.push("Reads “{cell}” as {value.without_exponent()}")
  }

  caveats
}
