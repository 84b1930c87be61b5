// What counts as no answer.
import unicode
import ./plan { Plan }
import ./study { Column }

pub fn is_missing(cell: Str) -> Bool { cell.lower_ascii() is "" | "." | "na" | "n/a" }

// Whether one of a trait's answers is no answer. A trait knows a blank cell as "(blank)".
pub fn is_no_answer(column: Column, plan: Plan, answer: Text) -> Bool {
  key = unicode.name_key(answer)
  (key == study.blank or is_missing(key) or plan.marks.any(it => it.matches(column.name, answer)))
    and not column.has_row(answer)
    and not plan.has_merged(column.name, answer)
}
