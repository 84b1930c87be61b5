import ./fixtures { sample_of, village }

fn multiples(step: Step) -> List<F64> {
  step.weights.map(weight => weights.multiple(weight).round_to(3))
}

fn final_weights(run: Run) -> List<F64> { multiples(run.steps[run.last_step()]) }

// The village's groups are 6 old and 2 young people in town, and 1 old and 1 young in the hills.
test "the first steps are those worked out by hand" {
  run = Run(village(), none, 1000)
  expect multiples(run.steps[0]) == [1.0, 1.0, 1.0, 1.0]
  expect multiples(run.steps[1]) == [0.625, 0.625, 2.5, 2.5]
  expect multiples(run.steps[2]) == [0.4, 1.0, 1.6, 4.0]
  expect [1, 2, 3].map(step => (run.trait_at(step), run.round_at(step))) == [(0, 1), (1, 1), (0, 2)]
}

// Raking keeps the odds ratio of 3, so the old townspeople's total x solves
// x(1 + x) = 3(5 - x)(4 - x), which gives 2.641.
test "the weights settle where algebra says they should" {
  run = Run(village(), none, 100)
  expect run.ending == :converged
  for at, exact in [0.4402, 1.1794, 1.3589, 3.6411] {
    expect final_weights(run)[at].is_near(exact, 0.002)
  }

  expect run.is_converged_at(run.last_step()) and not run.is_converged_at(run.last_step() - 1)
}

test "a cap that leaves room moves weight to the other groups, and still converges" {
  run = Run(village(), 30, 100)
  expect run.ending == :converged
  for at, exact in [0.3333, 1.5, 2.0, 3.0] { expect final_weights(run)[at].is_near(exact, 0.002) }
}

test "a cap that's too low for a category stalls, with that category at the cap" {
  run = Run(village(), 20, 1000)
  expect run.ending == :stalled
  expect final_weights(run)[2..] == [2.0, 2.0]
  expect not run.is_converged_at(run.last_step())
}

test "targets that contradict each other never converge" {
  responses = "Region,Age\nTown,Old\nHills,Young"
  run = Run(sample_of(responses, fixtures.village_shares), none, 1000)
  expect run.ending == :stalled
  expect final_weights(run) == [0.8, 1.2]
}

test "a weight that's driven towards zero stays positive" {
  responses = "Region,Age\nTown,Old\nTown,Young\nHills,Young"
  shares = "Region,Town,1\nRegion,Hills,99\nAge,Old,99\nAge,Young,1"
  run = Run(sample_of(responses, shares), none, 1000)
  expect run.ending != :converged
  expect run.steps[run.last_step()].weights[1] == 1
}

test "a sample that already matches needs no steps" {
  run = Run(sample_of("Region\nTown\nHills", "Region,Town,50\nRegion,Hills,50"), none, 100)
  expect run.last_step() == 0 and run.is_converged_at(0)
}

type Level = Int where 0 <= it <= 2
type Pull = Int where 1 <= it <= 30

// A survey of three traits, with someone in every category.
fn generated(people: [[Level; 3]], pulls: [[Pull; 3]; 3]) -> Sample {
  var responses = "0,1,2\n0,0,0\n1,1,1\n2,2,2", shares = ""
  for person in people { responses.add("\n{person[0]},{person[1]},{person[2]}") }
  for t, levels in pulls {
    for c, pull in levels { shares.add("{t},{c},{pull * 1000}\n") }
  }

  sample_of(responses, shares)
}

// The textbook's version, which scales one response at a time and knows nothing of groups or caps.
fn textbook_step(sample: Sample, t: Size, edit by_response: List<F64>) {
  for c, category in sample.traits[t].categories {
    members = List.filled_by(sample.size(), r => r).filter(r => sample.profiles[r][t] == c)
    held = members.sum(r => by_response[r])
    for r in members {
      by_response[r] *= F64(category.target) / 1e6 * F64(sample.size()) / held
    }
  }
}

test "every step agrees with the textbook" (people: List<[Level; 3]>, pulls: [[Pull; 3]; 3]) {
  run = Run(generated(people, pulls), none, 1000)
  var expected = List.filled(run.sample.size(), 1.0)
  for step in 1..run.steps.size {
    textbook_step(run.sample, (step - 1) % 3, edit expected)
    for r, weight in weights.of_responses(run.sample, run.steps[step].weights) {
      expect weights.multiple(weight).is_near(expected[r], 1e-5 + expected[r] * 1e-4)
    }
  }
}

test "the average weight stays at one under any cap" (
  people: List<[Level; 3]>,
  pulls: [[Pull; 3]; 3],
  tenths: Pull,
) {
  run = Run(generated(people, pulls), tenths + 9, 1000)
  size = run.sample.size()
  for step in run.steps {
    expect (weights.total(run.sample, step.weights) - size * weights.one).abs() <= size
  }
}
