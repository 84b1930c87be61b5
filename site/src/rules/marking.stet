// Which answers can be marked as no answer.
import unicode
import ./plan { Marked, Plan }
import ./silence { cells_of, is_blank_or_na }
import ./study { Study }
import ./survey { Survey }

const max_suggestions = 100

pub data Refused { reason: Text }

// The mark for an answer that was typed, spelled as the responses spell it.
pub fn mark_for(study: Study, plan: Plan, column: Size, typed: Str) -> Marked fails Refused {
  heading = study.survey.columns[column]
  wanted = Marked { column: heading, answer: unicode.trim(typed) }
  if objection(study, plan, wanted) is some(reason) { fail Refused { reason } }
  answer = study.survey.find_answer(column, wanted.answer) else fail Refused {
    reason: "Nobody answered “{wanted.answer}” in {heading}, so it can't be marked.",
  }

  if is_blank_or_na(answer) or plan.marks.any(it => it.matches(heading, answer)) {
    fail Refused { reason: "“{answer}” already counts as no answer in {heading}." }
  }

  Marked { column: heading, answer }
}

// Why an answer has to stay a category, if it does.
pub fn objection(study: Study, plan: Plan, wanted: Marked) -> Text? {
  if study.has_row(wanted.column, wanted.answer) {
    return "“{wanted.answer}” has a row in the shares, so it stays a category of {wanted.column}."
  }

  if plan.merges.any(merge => merge.members.any(it => wanted.matches(merge.trait_name, it))) {
    return "“{wanted.answer}” is in a merge, so it stays a category of {wanted.column}."
  }

  none
}

// A column's first answers that have `typed` in them, and don't yet count as no answer.
pub fn suggestions(survey: Survey, column: Size, marks: [Marked], typed: Str) -> List<Text> {
  wanted = unicode.name_key(typed)
  var spellings = Map<Text, Text>()
  for cell in cells_of(survey, column, marks) {
    key = unicode.name_key(cell)
    if key.contains(wanted) and not is_blank_or_na(cell) { _ = spellings.get_or_insert(key, cell) }
    if spellings.size == max_suggestions { break }
  }

  spellings.values().sorted()
}
