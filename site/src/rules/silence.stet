// What counts as no answer.
import unicode
import ./plan { Marked, Plan }
import ./study { Column }
import ./survey { Survey }

// These need no mark. An estimate always leaves them out, but a trait may make a category of one.
pub fn is_blank_or_na(cell: Str) -> Bool { cell.lower_ascii() is "" | "." | "na" | "n/a" }

// A mark belongs to one column, and matches the whole cell, ignoring case.
spec fn is_marked(marks: [Marked], column: Text, cell: Text) -> Bool {
  any marked in marks {
    unicode.name_key(marked.column) == unicode.name_key(column)
      and unicode.name_key(marked.answer) == unicode.name_key(cell)
  }
}

// The rule for a trait's answers, which claims go by. A trait knows a blank cell as "(blank)".
pub spec fn should_be_no_answer(column: Column, plan: Plan, answer: Text) -> Bool {
  opaque

  is_listed = any c in 0..column.listed { column.targets[c].category == answer }
  is_merged = any merge in plan.merges {
    merge.trait_name == column.name and merge.members.has(answer)
  }

  is_code = unicode.name_key(answer) == "(blank)"
    or unicode.name_key(answer).lower_ascii() is "" | "." | "na" | "n/a"
    or is_marked(plan.marks, column.name, answer)
  is_code and not is_listed and not is_merged
}

// The code that follows that rule.
pub fn is_taken_as_no_answer(column: Column, plan: Plan, answer: Text) -> Bool {
  claim result == should_be_no_answer(column, plan, answer)

  // No mark or spelling can make a pasted target vanish.
  claim every c in 0..column.listed { not (result and column.targets[c].category == answer) }

  key = unicode.name_key(answer)
  (key == study.blank
      or is_blank_or_na(key)
      or plan.marks.any(it => it.matches(column.name, answer)))
    and not column.has_row(answer)
    and not plan.has_merged(column.name, answer)
}

// A column's cells as an estimate sees them, with a blank for each one that's marked.
pub fn cells_of(survey: Survey, column: Size, marks: [Marked]) -> List<Text> {
  require column < survey.columns.size
  claim result.size == survey.rows.size
  claim every response, row in survey.rows {
    if is_marked(marks, survey.columns[column], row[column]) {
      result[response] == ""
    } else {
      result[response] == row[column]
    }
  }

  keys = marks.filter(it => it.is_in(survey.columns[column])).map(it => unicode.name_key(it.answer))
  survey.rows.map(row => {
    if not keys.is_empty() and keys.has(unicode.name_key(row[column])) {
      Text("")
    } else {
      row[column]
    }
  })
}
