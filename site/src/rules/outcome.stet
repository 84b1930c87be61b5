// What can be estimated: the share who gave some answer to a question, or the average answer.
import unicode
import ./numbers { DecimalSign }
import ./plan { Marked }
import ./silence { cells_of, is_blank_or_na }
import ./study { Study }
import ./survey { Survey }

// A column with more different answers than this is free text.
const max_answers = 12

// Under a heading that ends in "id", any more than this are identifiers.
const max_id_answers = 3

// Without an `answer`, it's the column's average.
pub data Outcome { column: Size, label: Text, answer: Text? }

pub fn Outcome.is_share(self) -> Bool { @answer is not none }

// Lists what can be estimated from the columns that aren't raked on.
pub fn choices(study: Study, marks: [Marked]) -> List<Outcome> {
  raked = study.trait_names().filter_map(name => study.survey.find_column(name))
  var outcomes = List<Outcome>()
  for column in 0..study.survey.columns.size {
    if not raked.has(column) { outcomes.append(choices_in(study.survey, column, marks)) }
  }

  // An outcome is chosen by its label, and a heading with one answer can read like another's.
  var taken = Set<Text>()
  for edit outcome in outcomes {
    while not taken.add(outcome.label) { outcome.label.add(" (column {outcome.column + 1})") }
  }

  outcomes
}

// The outcome to open on. A column that only numbers the rows is the last resort.
pub fn opening(outcomes: [Outcome], survey: Survey) -> Outcome? {
  outcomes.first_where(outcome => not counts_up(survey, outcome.column)) else outcomes.first()
}

// A count may go on from 999 to 1,000 or to 1.000.
fn counts_up(survey: Survey, column: Size) -> Bool {
  survey.rows.size > 1 and DecimalSign.all.any(sign => {
    first = numbers.read(survey.rows[0][column], sign: sign) else return false
    for at, row in survey.rows {
      number = numbers.read(row[column], sign: sign) else return false
      if not (number - first).is_near(F64(at), 1e-9) { return false }
    }

    true
  })
}

fn ends_in_id(heading: Str) -> Bool {
  heading.lower_ascii().replace("_", " ").words().list().last() == "id"
}

fn choices_in(survey: Survey, column: Size, marks: [Marked]) -> List<Outcome> {
  heading = survey.columns[column]
  is_about_id = ends_in_id(heading)
  var spellings = Map<Text, Text>(), answered = 0, numeric = 0
  for cell in cells_of(survey, column, marks) {
    if is_blank_or_na(cell) { continue }
    answered += 1
    if numbers.read(cell) is not none { numeric += 1 }
    if spellings.size <= max_answers { _ = spellings.get_or_insert(unicode.name_key(cell), cell) }

    if is_about_id and spellings.size > max_id_answers { return [] }
  }

  is_flag = spellings.all((key, _) => key == "0" or key == "1")
  var outcomes = List<Outcome>()
  if numeric * 2 > answered and not is_flag {
    outcomes.push(Outcome { column, label: "{heading} (average)", answer: none })
  }

  if spellings.size <= max_answers {
    // A headline is usually about those who said yes.
    for key in spellings.keys().sorted_by(key => (key is not ("yes" | "y" | "true" | "1"), key)) {
      outcomes.push(Outcome { column, label: "{heading}: {spellings[key]}", answer: key })
    }
  }

  outcomes
}
