import ./fixtures { study_of }

const responses = "Age,Region\nOld,Town\nyoung,HILLS\nOld,Isles\nMid,Town"
const shares = "Region,Town,50\nRegion,Hills,30\nRegion,Isles,20\nAge,Young,70\nAge,Old,30"

fn coded(plan: Plan) -> Coding { study_of(responses, shares).code(plan) }

fn listed(scheme: Trait) -> List<Text> {
  scheme.categories.map(category => "{category.name()} {category.target}")
}

test "answers match their targets in any case, and one without a target gets a category" {
  coding = coded(Plan {})
  expect listed(coding.traits[1]) == ["Young 700000", "Old 300000", "Mid 0"]
  expect coding.profiles == [[0, 1], [1, 0], [2, 1], [0, 2]]
}

test "a merged category has its members' respondents and the sum of their targets" {
  var plan = Plan {}
  plan.merge("Region", ["Isles", "Town"])
  coding = coded(plan)
  expect listed(coding.traits[0]) == ["Town + Isles 700000", "Hills 300000"]
  expect coding.profiles == [[0, 1], [1, 0], [0, 1], [0, 2]]
}

test "a plan puts the traits in its own order" {
  coding = coded(Plan { order: ["Age", "Region"] })
  expect coding.traits.map(scheme => scheme.name) == ["Age", "Region"]
  expect coding.profiles == [[1, 0], [0, 1], [1, 2], [2, 0]]
}

test "a trait that the responses lack is named" {
  expect study_of(responses, "Sex,Any,100") fails Unreadable {
    message: "The responses have no column called “Sex”.",
  }
}
