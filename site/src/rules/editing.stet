// Carries a plan over to data that has been edited. Names are matched ignoring case, and take the
// edited data's spelling.
import unicode
import ./plan { Marked, Merge, Plan }
import ./study { Column, Study }

pub fn kept_plan(before: Plan, edited: Study) -> Plan {
  claim result.cap == before.cap and result.tolerance == before.tolerance
  claim result.has_disjoint_merges()

  // Categories that were merged, and are both still there, stay merged.
  claim every merge in before.merges {
    every column in edited.columns { stays_merged(result, merge, column) }
  }

  claim are_carried_over(before.marks, result.marks, edited)

  order = kept_order(before.order, edited.trait_names())
  var kept = Plan { ..before, order, merges: [], marks: kept_marks(before.marks, edited) }
  for m, merge in before.merges {
    invariant every done in before.merges[..m] {
      every column in edited.columns { stays_merged(kept, done, column) }
    }

    for t, column in edited.columns {
      invariant every other in edited.columns[..t] { stays_merged(kept, merge, other) }

      if not is_same_name(column.name, merge.trait_name) { continue }
      members = remaining(merge, column)
      if members.size >= 2 { kept.merge(column.name, members) }
    }
  }

  kept
}

spec fn stays_merged(kept: Plan, merge: Merge, column: Column) -> Bool {
  every a in column.targets {
    every b in column.targets {
      if unicode.name_key(column.name) == unicode.name_key(merge.trait_name)
          and is_among(a.category, merge.members)
          and is_among(b.category, merge.members) {
        kept.joins(column.name, a.category, b.category)
      }
    }
  }
}

spec fn is_among(name: Text, names: [Text]) -> Bool {
  any other in names { unicode.name_key(other) == unicode.name_key(name) }
}

// A mark stays unless its column has gone or its answer has a row in the shares, and none is added.
spec fn are_carried_over(before: [Marked], after: [Marked], edited: Study) -> Bool {
  every earlier in before {
    if still_fits(earlier, edited) {
      any marked in after { marked.matches(earlier.column, earlier.answer) }
    }
  }
    and every marked in after {
      any earlier in before {
        still_fits(earlier, edited) and marked.matches(earlier.column, earlier.answer)
      }
    }
}

spec fn still_fits(marked: Marked, edited: Study) -> Bool {
  is_among(marked.column, edited.survey.columns)
    and not edited.has_row(marked.column, marked.answer)
}

fn kept_marks(marks: [Marked], edited: Study) -> List<Marked> {
  claim are_carried_over(marks, result, edited)

  var kept = Plan {}
  for at, marked in marks {
    invariant are_carried_over(marks[..at], kept.marks, edited)

    if kept_mark(marked, edited) is some(respelled) {
      kept.mark(respelled)
      prove kept.marks.has(respelled)
    }
  }

  kept.marks
}

// A mark outlasts the last cell that it matched, since a later edit may bring that answer back.
fn kept_mark(marked: Marked, edited: Study) -> Marked? {
  claim (result is not none) == still_fits(marked, edited)
  claim if result is some(kept) { kept.matches(marked.column, marked.answer) }

  column = try edited.survey.find_column(marked.column)
  if edited.has_row(marked.column, marked.answer) { return none }
  Marked {
    column: edited.survey.columns[column],
    answer: edited.survey.find_answer(column, marked.answer) else marked.answer,
  }
}

// New traits come last. If no trait was ever put in order, they all stay as they were pasted.
fn kept_order(chosen: [Text], names: [Text]) -> List<Text> {
  kept = chosen.filter_map(earlier => names.first_where(name => is_same_name(name, earlier)))
  if kept.is_empty() { [] } else { kept + names.filter(name => not kept.has(name)) }
}

// A column has a target for each category that's in either table.
fn remaining(merge: Merge, column: Column) -> List<Text> {
  claim every target in column.targets {
    if is_among(target.category, merge.members) { result.has(target.category) }
  }

  keys = Set.of(merge.members.map(member => unicode.name_key(member)))
  column.targets.map(target => target.category).filter(name => keys.has(unicode.name_key(name)))
}

// A sentence for each merge that lost a member or its trait.
pub fn merge_changes(before: Plan, edited: Study) -> List<Text> {
  before.merges.filter_map(merge => change_to(merge, edited))
}

// A sentence for each mark that was dropped.
pub fn mark_changes(before: Plan, edited: Study) -> List<Text> {
  before.marks.filter(marked => kept_mark(marked, edited) is none).map(marked => {
    reason = if edited.survey.find_column(marked.column) is none {
      "{marked.column} is no longer a column"
    } else {
      "{marked.answer} now has a row in the shares"
    }

    "The mark on {marked.answer} in {marked.column} has gone, since {reason}."
  })
}

fn change_to(merge: Merge, edited: Study) -> Text? {
  subject = "The merge of {listed(merge.members)} in {merge.trait_name}"
  column = edited.columns.first_where(it => is_same_name(it.name, merge.trait_name))
    else return "{subject} has gone, since {merge.trait_name} is no longer a trait."
  members = remaining(merge, column)
  lost = merge.members.filter(member => not members.any(name => is_same_name(name, member)))
  if lost.is_empty() { return none }
  reason = "since {listed(lost)} {if lost.size == 1 { "is" } else { "are" }} now in neither table"
  if members.size < 2 { return "{subject} has gone, {reason}." }
  "{subject} was left with {listed(members)}, {reason}."
}

fn is_same_name(a: Str, b: Str) -> Bool { unicode.name_key(a) == unicode.name_key(b) }

fn listed(names: [Text]) -> Text {
  [_, .., last] = names else return names.join("")
  "{names[..names.size - 1].join(", ")} and {last}"
}
