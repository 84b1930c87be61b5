// What counts as no answer.
import unicode
import ./plan { Marked, Plan }
import ./study { Column }
import ./survey { Survey }

pub fn is_missing(cell: Str) -> Bool { cell.lower_ascii() is "" | "." | "na" | "n/a" }

// Whether one of a trait's answers is no answer. A trait knows a blank cell as "(blank)".
pub fn is_no_answer(column: Column, plan: Plan, answer: Text) -> Bool {
  key = unicode.name_key(answer)
  (key == study.blank or is_missing(key) or plan.marks.any(it => it.matches(column.name, answer)))
    and not column.has_row(answer)
    and not plan.has_merged(column.name, answer)
}

// A column's cells as an estimate sees them, with a blank for each one that's marked.
pub fn cells_of(survey: Survey, column: Size, marks: [Marked]) -> List<Text> {
  require column < survey.columns.size
  claim result.size == survey.rows.size
  claim every response, row in survey.rows {
    is_marked = any marked in marks {
      unicode.name_key(marked.column) == unicode.name_key(survey.columns[column])
        and unicode.name_key(marked.answer) == unicode.name_key(row[column])
    }

    if is_marked { result[response] == "" } else { result[response] == row[column] }
  }

  keys = marks.filter(it => it.is_in(survey.columns[column])).map(it => unicode.name_key(it.answer))
  survey.rows.map(row => {
    if not keys.is_empty() and keys.has(unicode.name_key(row[column])) { Text("") } else { row[column] }
  })
}
