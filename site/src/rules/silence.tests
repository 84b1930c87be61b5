import ./examples
import ./attempt
import ./fit
import ./fixtures {
  ageless_responses, even_shares, sample_of, study_of, unplaced_responses, village_shares,
}
import ./formats
import ./raking { Run }
import ./ranking
import ./stoppage
import ./story
import ./sums
import ./weights

// Each group's weight at a step, in the order that the groups first turn up.
fn weights_at(run: Run, step: Size, decimals: Size = 6) -> Text {
  run.steps[step].weights
    .map(it => weights.multiple(it).round_to(decimals).without_exponent())
    .join(" ")
}

fn effective_size(run: Run) -> Text {
  fit.effective_size(run.sample, run.final_weights()).to_fixed(2)
}

fn stops_on(responses: Str, shares: Str) -> List<Text> {
  match attempt.rake(study_of(responses, shares), Plan {}) {
    :stopped(obstacles) => obstacles.map(it => stoppage.label(it))
    :raked(_) => []
  }
}

test "those with no region keep their weight, and the others share theirs by the targets" {
  run = Run(sample_of(unplaced_responses, even_shares), none, 1000)
  expect run.is_converged_at(1) and weights_at(run, 1) == "0.666667 2 1"
  expect effective_size(run) == "4.91"
}

test "what the cap holds back goes to the others who answered" {
  run = Run(sample_of(unplaced_responses, even_shares), 15, 1000)
  (fits, last) = (fit.of_run(run), run.last_step())
  expect run.ending != :converged and weights_at(run, last) == "0.833333 1.5 1"
  expect formats.share_text(fits[last][0].categories[1].share) == "37.5%"
  expect story.caption(run, fits, last).detail
    .ends_with("“Hills” alone needs a cap of at least 2.0.")
}

test "those with no age are moved by region alone" {
  run = Run(
    sample_of(ageless_responses(each("NA", "na", "N/a", ".", "")), village_shares),
    none,
    1000,
  )
  expect weights_at(run, 1) == "0.75 0.75 0.75 1.5 1.5 1.5"
  expect weights_at(run, 2, decimals: 3) == "1.08 0.514 0.75 2.16 1.029 1.5"
  expect weights_at(run, 4, decimals: 3) == "1.038 0.486 0.716 2.282 1.069 1.574"
  expect run.is_converged_at(4) and effective_size(run) == "9.64"
  ranked = ranking.rank(run.sample, run.final_weights())
  expect ranked.size == 6 and ranked.any(it => it.name == "Town · No answer" and it.responses == 2)
}

// README.md gives these two as limits.
test "with gaps, the order of the traits can move an estimate by several points" {
  responses = "Region,Age"
    + "\nTown,Young".repeat(5)
    + "\nTown,Old".repeat(70)
    + "\nTown,".repeat(5)
    + "\nHills,Young".repeat(10)
    + "\nHills,Old".repeat(2)
    + "\nHills,".repeat(8)
  (order, answering) = each<(List<Text>, Text)>(([], "81.9"), (["Age", "Region"], "86.0"))
  run = Run(sample_of(responses, village_shares, Plan { order }), none, 1000)
  age = run.sample.traits.find_where(it => it.name == "Age") else panic("it's raked on")
  parts = sums.tally(run.sample, run.final_weights(), age).parts
  expect (100.0 * F64(parts[0] + parts[1]) / F64(parts.sum())).to_fixed(1) == answering
}

test "one blank can take up a conflict between targets, with a quarter of all the weight" {
  conflict = examples.conflicting_targets()
  run = Run(sample_of("{conflict.responses}Hills,,yes", conflict.shares), none, 1000)
  expect run.ending == :converged
  expect (weights.multiple(run.final_weights().max() else 0) / 101.0).is_near(0.25, 0.005)
}

test "with gaps, the other order settles on slightly different weights" {
  age_first = Plan { order: ["Age", "Region"] }
  run = Run(sample_of(ageless_responses("NA"), village_shares, age_first), none, 1000)
  expect run.ending == :converged
  expect weights_at(run, run.last_step(), decimals: 3) == "1.032 0.485 0.725 2.271 1.067 1.596"
}

test "under a cap, those with no age take up some of their region's weight" {
  run = Run(sample_of(ageless_responses("NA"), village_shares), 20, 1000)
  expect run.is_converged_at(8) and weights_at(run, 8, decimals: 3).ends_with(" 1.749")
  expect effective_size(run) == "9.74"
}

test "age needn't have been asked in the hills" {
  responses =
    "Region,Age" + "\nTown,Young".repeat(2) + "\nTown,Old".repeat(6) + "\nHills,".repeat(2)
  run = Run(sample_of(responses, village_shares), none, 1000)
  expect run.is_converged_at(2) and weights_at(run, 2) == "1.5 0.333333 2.5"
  expect effective_size(run) == "5.66"
}

// The two in the hills hold half of all ten weights, so the young one needs 59.9% of 5.
test "the cap that's asked for goes by the weight of those who answered, and not their number" {
  responses = "Region,Age\nHills,Young\nHills,Old" + "\nTown,".repeat(8)
  run = Run(sample_of(responses, village_shares), 26, 1000)
  expect story.caption(run, fit.of_run(run), run.last_step()).detail
    .ends_with("“Young” alone needs a cap of at least 3.0.")
}

test "NA is a category if it has a share" {
  responses = "Region,Safe water\nEU,yes\nEU,no\nEU,no\nNA,yes\n,no"
  run = Run(sample_of(responses, "Region,EU,50\nRegion,NA,50"), none, 1000)
  expect run.is_converged_at(1) and weights_at(run, 1) == "0.666667 2 1"
  expect fit.of_run(run)[0][0].unanswered == 1
}

test "a blank stays a category if it's merged, or has a share" {
  var merged = Plan {}
  merged.merge("Age", ["(blank)", "Old"])
  expect sample_of(ageless_responses("NA"), village_shares, merged).respondents(1) == [4, 7]
  expect sample_of(ageless_responses("NA"), "Age,Young,50\nAge,Old,40\nAge,(Blank),10")
      .respondents(0)
    == [4, 5, 2]
}

test "no answer can be told from a category that's called that" {
  sample = sample_of(ageless_responses("no answer"), "Age,Young,50\nAge,Old,40\nAge,No Answer,10")
  expect [2, 3].map(code => sample.traits[0].name_at(code))
    == ["No Answer", "No answer (no target)"]
}

expect stops_on("Region,Age\nTown,\nHills,", village_shares) == ["Age: Young", "Age: Old"]
expect stops_on(ageless_responses("Refused"), village_shares) == ["Age: Refused"]
expect stops_on(ageless_responses("na"), "{village_shares}\nAge,NA,0") == ["Age: NA"]
expect stops_on(ageless_responses(""), "{village_shares}\nAge,NA,1") == ["Age: NA"]
