import ./fixtures { sample_of, village, village_responses }
import ./plan { Plan }

fn obstacles(shares: Str, plan: Plan = Plan {}) -> List<Text> {
  _ = sample_of(village_responses, shares, plan) catch Stopped(stopped) {
    return stopped.obstacles.map(it => "{it.trait_name}: {it.category.name()} ({it.respondents})")
  }

  []
}

test "responses with the same categories form a group" {
  sample = village()
  expect sample.groups.map(group => group.size) == [6, 2, 1, 1]
  expect sample.group_of == [0, 0, 0, 0, 0, 0, 1, 1, 2, 3]
  expect sample.respondents(1) == [3, 7]
}

test "every category that can't be raked is named" {
  shares = "Region,Town,50\nRegion,Hills,40\nRegion,Isles,10\nAge,Old,90\nAge,Child,10"
  expect obstacles(shares) == ["Region: Isles (0)", "Age: Child (0)", "Age: Young (3)"]
}

test "a target of zero stops raking, since no positive weight could meet it" {
  expect obstacles("Region,Town,100\nRegion,Hills,0") == ["Region: Hills (2)"]
}

test "merging an empty category lets raking start" {
  var plan = Plan {}
  plan.merge("Region", ["Isles", "Hills"])
  expect obstacles("Region,Town,50\nRegion,Hills,40\nRegion,Isles,10", plan) == []
}
