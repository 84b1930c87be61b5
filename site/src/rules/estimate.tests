import ./answers { Answers }
import ./fixtures { study_of, village, village_responses, village_shares }
import ./outcome

fn village_estimate(label: Str, by_group: [Weight]) -> Estimate {
  study = study_of(village_responses, village_shares)
  wanted =
    outcome.choices(study, []).first_where(it => it.label == label) else panic("no such outcome")
  at_step(sum_by_group(village(), Answers.read(wanted, study.survey, []).values), by_group)
}

test "a share is weighted, and its margin widens with unequal weights" {
  equal = village_estimate("Water: yes", [1, 1, 1, 1])
  expect equal.value.is_near(60.0, 1e-9) and equal.margin.is_near(30.364, 0.001)

  // Five old townspeople at 0.4 and one young one at 1 have water. The effective size is 4.647.
  raked = village_estimate("Water: yes", [400_000, 1_000_000, 1_600_000, 4_000_000])
  expect raked.value.is_near(30.0, 1e-9) and raked.margin.is_near(41.667, 0.001)
}

test "someone who didn't answer is left out of an average, weight and all" {
  raked = village_estimate("Minutes (average)", [400_000, 1_000_000, 1_600_000, 4_000_000])
  expect raked.value.is_near((16.0 + 40.0 + 64.0 + 240.0) / 9.6, 1e-9)
}
