import ./fixtures { study_of }

test "a merge keeps a member that's in just one table, or is blank" {
  var before = Plan {}
  before.merge("Age", ["(blank)", "Gone", "Listed", "Stray"])
  edited = study_of("Age,Well\n,yes\nSTRAY,no", "Age,Listed,100")
  expect kept_plan(before, edited).merges
    == [Merge { trait_name: "Age", members: ["(blank)", "Listed", "STRAY"] }]
  expect merge_changes(before, edited) == [
    "The merge of (blank), Gone, Listed and Stray in Age was left with Listed, (blank) and STRAY, since Gone is now in neither table.",
  ]
}

test "a merge goes with its trait, though the responses still have the column" {
  var before = Plan {}
  before.merge("Age", ["Mid", "Old"])
  edited = study_of("Age,Job\nMid,Mid\nOld,Old", "Job,Mid,50\nJob,Old,50")
  expect kept_plan(before, edited) == Plan {}
  expect merge_changes(before, edited)
    == ["The merge of Mid and Old in Age has gone, since Age is no longer a trait."]
}

expect kept_order(["c", "Gone", "a"], ["New", "A", "Newer", "C"]) == ["C", "A", "New", "Newer"]
expect kept_order([], ["B", "A"]) == []
expect kept_order(["Gone", "Lost"], ["B", "A"]) == []

type Place = Int where 0 <= it <= 4
type Fate = in_both | in_shares | in_responses | gone

// The two traits have categories of the same names, and the edit writes them all in capitals.
test "an edit joins just what was joined and is still there, and names each merge that it changes" (
  pairs: List<(Bool, Place, Place)>,
  fates: [Fate; 5],
) {
  var before = Plan {}, responses = "A,B\nZ,Z", shares = "A,Z,1000\nB,Z,1000"
  for (is_first, a, b) in pairs[..min(pairs.size, 4)] {
    if a != b {
      before.merge(if is_first { "a" } else { "b" }, ["c{a}", "c{b}"])
    }
  }

  for c, fate in fates {
    if fate is :in_both | :in_responses { responses.add("\nC{c},C{c}") }
    if fate is :in_both | :in_shares { shares.add("\nA,C{c},1000\nB,C{c},1000") }
  }

  gone = List.filled_by(5, c => c).filter(c => fates[c] == :gone).map(c => "c{c}")
  expected = before.merges.map(merge => Merge {
    trait_name: merge.trait_name.upper_ascii(),
    members: merge.members.filter(it => not gone.has(it)).map(it => it.upper_ascii()),
  })

  edited = study_of(responses, shares)
  kept = kept_plan(before, edited).merges
  expect kept.size == expected.count(merge => merge.members.size >= 2)
  expect expected.all(merge => kept.has(merge) == (merge.members.size >= 2))

  changed = before.merges.filter(merge => merge.members.any(it => gone.has(it)))
  said = merge_changes(before, edited)
  expect said.size == changed.size
  for at, merge in changed {
    expect merge.members.all(member => said[at].contains(member))
    expect said[at].contains("in {merge.trait_name} has gone")
      == (merge.members.count(it => not gone.has(it)) < 2)
  }
}

test "an edit keeps a mark, in the new spelling, unless its column goes or it gets a share" {
  (fate, is_trait, has_column) = (each(Fate.all), each(false, true), each(false, true))
  is_listed = fate is :in_both | :in_shares
  if (is_listed and not is_trait) or (is_trait and not has_column) { return }
  is_given = fate is :in_both | :in_responses
  var shares = "Job,Refused,100"
  if is_trait { shares.add("\nage,Old,100") }
  if is_listed { shares.add("\nage,refused,{each(0, 1)}") }
  heading = if has_column { "AGE" } else { "Years" }
  edited = study_of("Job,{heading}\nRefused,{if is_given { "REFUSED" } else { "Old" }}", shares)

  before = Plan { marks: [Marked { column: "Age", answer: "Refused" }] }
  kept = kept_plan(before, edited).marks.map(marked => marked.label())
  said = mark_changes(before, edited)
  if has_column and not is_listed {
    expect kept == [if is_given { "AGE: REFUSED" } else { "AGE: Refused" }] and said == []
  } else {
    reason = if is_listed {
      "Refused now has a row in the shares"
    } else {
      "Age is no longer a column"
    }

    expect kept == [] and said == ["The mark on Refused in Age has gone, since {reason}."]
  }
}
