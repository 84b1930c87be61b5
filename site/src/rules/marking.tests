import ./fixtures { study_of }

fn interviews() -> Study {
  study_of(
    "Age,Well\nOld,Old\nRefused,-99\nOlder,Ça dépend\nREFUSED,n/a\nChild,Older",
    "age,Old,100\nage,Child,0",
  )
}

fn tried(column: Size, typed: Str) -> Text {
  var plan = Plan { marks: [Marked { column: "Well", answer: "-99" }] }
  plan.merge("age", ["Old", "Older"])
  (mark_for(interviews(), plan, column, typed) catch Refused(refused) {
    return refused.reason
  }).label()
}

test tried {
  0, " refused " => "Age: Refused"
  1, "ÇA DÉPEND" => "Well: Ça dépend"
  1, "old"       => "Well: Old"
  1, "older"     => "Well: Older"
  1, "Refused"   => "Nobody answered “Refused” in Well, so it can't be marked."
  1, "99"        => "Nobody answered “99” in Well, so it can't be marked."
  0, "OLD"       => "“OLD” has a row in the shares, so it stays a category of Age."
  0, "Child"     => "“Child” has a row in the shares, so it stays a category of Age."
  0, "older"     => "“older” is in a merge, so it stays a category of Age."
  1, "N/A"       => "“n/a” already counts as no answer in Well."
  1, "-99"       => "“-99” already counts as no answer in Well."
}

test "a mark makes an answer just like a blank, in its own trait alone" {
  responses = fixtures.ageless_responses("Refused")
  shares = "Region,Town,50\nRegion,Refused,50\nAGE,Young,60\nAGE,Old,40"
  plan = Plan { marks: [Marked { column: "Age", answer: "refused" }] }
  expect fixtures.sample_of(responses.replace("Hills", "Refused"), shares, plan).profiles
    == fixtures.sample_of(fixtures.ageless_responses(""), fixtures.village_shares).profiles
  expect fixtures.sample_of("{responses}\nRefused,Old", fixtures.village_shares, plan) fails _
}

test "the same marks make the same plan, in any order" (marks: List<Marked>) {
  var forward = Plan {}, backward = Plan {}
  for marked in marks { forward.mark(marked) }
  for marked in marks.reversed() + marks { backward.mark(marked) }
  expect forward == backward
}

expect suggestions(interviews().survey, 0, [], "") == ["Child", "Old", "Older", "Refused"]

expect suggestions(interviews().survey, 1, [Marked { column: "Well", answer: "old" }], "OL")
  == ["Older"]

expect suggestions(interviews().survey, 1, [], "n/") == []
