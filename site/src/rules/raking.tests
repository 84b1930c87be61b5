import random
import ./fixtures { sample_of, village }
import ./plan { Plan }
import ./study { Coding }
import ./sums

fn multiples(step: Step) -> List<F64> {
  step.weights.map(weight => weights.multiple(weight).round_to(3))
}

fn final_weights(run: Run) -> List<F64> { multiples(run.steps[run.last_step()]) }

// The village's groups are 6 old and 2 young people in town, and 1 old and 1 young in the hills.
test "the first steps are those worked out by hand" {
  run = Run(village(), none, 1000)
  expect multiples(run.steps[0]) == [1.0, 1.0, 1.0, 1.0]
  expect multiples(run.steps[1]) == [0.625, 0.625, 2.5, 2.5]
  expect multiples(run.steps[2]) == [0.4, 1.0, 1.6, 4.0]
  expect [1, 2, 3].map(step => (run.trait_at(step), run.round_at(step))) == [(0, 1), (1, 1), (0, 2)]
}

// Raking keeps the odds ratio of 3, so the old townspeople's total x solves
// x(1 + x) = 3(5 - x)(4 - x), which gives 2.641.
test "the weights settle where algebra says they should" {
  run = Run(village(), none, 100)
  expect run.ending == :converged
  for at, exact in [0.4402, 1.1794, 1.3589, 3.6411] {
    expect final_weights(run)[at].is_near(exact, 0.002)
  }

  expect run.is_converged_at(run.last_step()) and not run.is_converged_at(run.last_step() - 1)
}

test "a cap that leaves room moves weight to the other groups, and still converges" {
  run = Run(village(), 30, 100)
  expect run.ending == :converged
  for at, exact in [0.3333, 1.5, 2.0, 3.0] { expect final_weights(run)[at].is_near(exact, 0.002) }
}

test "a cap that's too low for a category stalls, with that category at the cap" {
  run = Run(village(), 20, 1000)
  expect run.ending == :stalled
  expect final_weights(run)[2..] == [2.0, 2.0]
  expect not run.is_converged_at(run.last_step())
}

test "targets that contradict each other never converge" {
  responses = "Region,Age\nTown,Old\nHills,Young"
  run = Run(sample_of(responses, fixtures.village_shares), none, 1000)
  expect run.ending == :stalled
  expect final_weights(run) == [0.8, 1.2]
}

test "a weight that's driven towards zero stays positive" {
  responses = "Region,Age\nTown,Old\nTown,Young\nHills,Young"
  shares = "Region,Town,1\nRegion,Hills,99\nAge,Old,99\nAge,Young,1"
  run = Run(sample_of(responses, shares), none, 1000)
  expect run.ending != :converged
  expect run.steps[run.last_step()].weights[1] == 1
}

test "a sample that already matches needs no steps" {
  run = Run(sample_of("Region\nTown\nHills", "Region,Town,50\nRegion,Hills,50"), none, 100)
  expect run.last_step() == 0 and run.is_converged_at(0)
}

type Level = Int where 0 <= it <= 2
type Pull = Int where 1 <= it <= 30

// A survey of three traits, with someone in every category.
fn generated(people: [[Level; 3]], pulls: [[Pull; 3]; 3]) -> Sample {
  var responses = "0,1,2\n0,0,0\n1,1,1\n2,2,2", shares = ""
  for person in people { responses.add("\n{person[0]},{person[1]},{person[2]}") }
  for t, levels in pulls {
    for c, pull in levels { shares.add("{t},{c},{pull * 1000}\n") }
  }

  sample_of(responses, shares)
}

// The weight of those who answered one of a generated survey's traits.
fn answering(sample: Sample, t: Size, by_response: [F64]) -> F64 {
  List
    .filled_by(sample.size(), r => if sample.profiles[r][t] < 3 { by_response[r] } else { 0.0 })
    .sum()
}

// The textbook's version, which scales one response at a time and knows nothing of groups or caps.
fn textbook_step(sample: Sample, t: Size, edit by_response: List<F64>) {
  whole = answering(sample, t, by_response)
  all_targets = sample.traits[t].categories.sum(category => F64(category.target))
  for c, category in sample.traits[t].categories {
    members = List.filled_by(sample.size(), r => r).filter(r => sample.profiles[r][t] == c)
    held = members.sum(r => by_response[r])
    for r in members {
      by_response[r] *= F64(category.target) / all_targets * whole / held
    }
  }
}

test "every step agrees with the textbook" (people: List<[Level; 3]>, pulls: [[Pull; 3]; 3]) {
  expect_textbook(Run(generated(people, pulls), none, 1000))
}

fn expect_textbook(run: Run) {
  var expected = List.filled(run.sample.size(), 1.0)
  for step in 1..run.steps.size {
    textbook_step(run.sample, (step - 1) % 3, edit expected)
    for r, weight in weights.of_responses(run.sample, run.steps[step].weights) {
      expect weights.multiple(weight).is_near(expected[r], 1e-5 + expected[r] * 1e-4)
    }
  }
}

test "the average weight stays at one under any cap" (
  people: List<[Level; 3]>,
  pulls: [[Pull; 3]; 3],
  tenths: Pull,
) {
  run = Run(generated(people, pulls), tenths + 9, 1000)
  size = run.sample.size()
  for step in run.steps {
    expect (sums.total(run.sample, step.weights) - size * weights.one).abs() <= size
  }
}

// The least factor at which `total` reaches `wanted`, found by halving on a log scale.
fn bisect(wanted: F64, total: fn(F64) -> F64) -> F64 {
  var low = 1e-70, high = 1e70
  for _ in 0..48 {
    middle = (low * high).sqrt()
    if total(middle) >= wanted * (1.0 - 1e-12) { high = middle } else { low = middle }
  }

  high
}

// A capped step, one response at a time. It searches for the factors that the code solves for.
fn capped_step(sample: Sample, t: Size, cap: F64, edit uncapped: List<F64>) {
  targets = sample.traits[t].categories.map(category => F64(category.target))
  members = List.filled_by(targets.size, c => {
    List.filled_by(sample.size(), r => r).filter(r => sample.profiles[r][t] == c)
  })

  spread = bisect(answering(sample, t, uncapped.map(it => min(it, cap))), factor => {
    List.filled_by(targets.size, c => min(targets[c] * factor, cap * F64(members[c].size))).sum()
  })

  for c, own in members {
    wanted = min(targets[c] * spread, cap * F64(own.size))
    factor = bisect(wanted, it => own.sum(r => min(uncapped[r] * it, cap)))
    for r in own { uncapped[r] *= factor }
  }
}

fn expect_weights(run: Run, step: Size, uncapped: [F64], cap: F64) {
  for r, weight in weights.of_responses(run.sample, run.steps[step].weights) {
    expect weights.multiple(weight).is_near(min(uncapped[r], cap), 1e-4)
  }
}

// Under a cap that can't be met, uncapped weights spread so far that rounding picks among factors
// which all fit. So here the search takes each step from where the code stood.
fn expect_capped_steps(run: Run, cap: F64) {
  var by_group = List.filled(run.sample.groups.size, 1.0)
  for step in 1..run.steps.size {
    var uncapped = run.sample.group_of.map(group => by_group[group])
    capped_step(run.sample, (step - 1) % 3, cap, edit uncapped)
    expect_weights(run, step, uncapped, cap)
    match_trait(run.sample, (step - 1) % 3, cap, edit by_group)
  }
}

test "every capped step agrees with a plain search" (
  people: List<[Level; 3]>,
  pulls: [[Pull; 3]; 3],
  tenths: Pull,
) {
  expect_capped_steps(Run(generated(people, pulls), tenths + 9, 1000), F64(tenths + 9) / 10.0)
}

test "a cap that can't be met drives weights to their bounds, and every step still holds" {
  people: List<[Level; 3]> = [
    [1, 0, 2],
    [2, 0, 2],
    [0, 1, 2],
    [0, 1, 1],
    [0, 0, 2],
    [1, 2, 0],
    [1, 1, 0],
    [2, 2, 0],
  ]
  run = Run(generated(people, [[1, 2, 2], [1, 2, 2], [1, 1, 3]]), 13, 1000)
  expect_capped_steps(run, 1.3)
  expect run.ending == :out_of_rounds and run.last_step() == 180
}

data Planted { responses: Text, shares: Text, cap: Cap }

// Gives each person a head count, and takes the targets from those. So some weights meet them all,
// and the cap is the least that has room for those weights. Most such runs reach it.
fn planted(people: [[Level; 3]], pulls: [[Pull; 3]; 3], top: Pull) -> Planted {
  var responses = "0,1,2", held = [[0; 3]; 3], counts = List<Int>()
  for person in people {
    responses.add("\n{person[0]},{person[1]},{person[2]}")
    var count = 1
    for t, level in person { count *= pulls[t][level] + 9 }
    count = min(count, top * 1000)
    counts.push(count)
    for t, level in person { held[t][level] += count }
  }

  var shares = ""
  for t, levels in held {
    for c, count in levels { shares.add("{t},{c},{count}\n") }
  }

  largest = counts.max() else panic("someone answered")
  Planted { responses, shares, cap: (largest * counts.size * 10).ceil_div(counts.sum()) }
}

fn Planted.rake(self, order: List<Text> = []) -> Run {
  Run(sample_of(@responses, @shares, Plan { order }), @cap, 100)
}

test "a cap that leaves room converges, to the same weights in any order" (
  people: List<[Level; 3]>,
  pulls: [[Pull; 3]; 3],
  top: Pull,
) {
  var everyone: List<[Level; 3]> = List.filled_by(27, n => [n % 3, n / 3 % 3, n / 9])
  everyone.extend(people)
  survey = planted(everyone, pulls, top)
  (forward, backward) = (survey.rake(), survey.rake(order: ["2", "1", "0"]))
  expect forward.ending == :converged and backward.ending == :converged

  // Each of two runs may stop 0.01 points of the whole weight away, in each of three traits.
  slack = 6.0 * 0.0001 * F64(everyone.size)
  others = weights.of_responses(backward.sample, backward.final_weights())
  for r, weight in weights.of_responses(forward.sample, forward.final_weights()) {
    expect weights.multiple(weight).is_near(weights.multiple(others[r]), slack)
  }
}

// With most combinations missing, about one such run in a hundred needs over 60 rounds.
test "while the cap leaves room, a whole run agrees with the search and is never stuck" (
  people: List<[Level; 3]>,
  pulls: [[Pull; 3]; 3],
  top: Pull,
) {
  var everyone: List<[Level; 3]> = [[0, 0, 0], [1, 1, 1], [2, 2, 2]]
  everyone.extend(people)
  survey = planted(everyone, pulls, top)
  (run, cap) = (survey.rake(), F64(survey.cap) / 10.0)
  expect run.ending != :stalled
  var uncapped = List.filled(everyone.size, 1.0)
  for step in 1..run.steps.size {
    capped_step(run.sample, (step - 1) % 3, cap, edit uncapped)
    expect_weights(run, step, uncapped, cap)
  }
}

test "a category whose total is just one capped response still takes each step" {
  people: List<[Level; 3]> = [[0, 0, 0], [1, 1, 2], [0, 1, 1], [2, 2, 0]]
  expect_capped_steps(Run(generated(people, [[1, 2, 1], [2, 1, 24], [4, 29, 2]]), 14, 1000), 1.4)
}

// A step that fails its check would blank the page, so this looks for honest data that trips it.
test "lopsided surveys pass every step's check" (seed: u32) { expect_lopsided_run(seed, 0.0) }

test "so do those where few answered, or where most did" (seed: u32, is_sparse: Bool) {
  expect_lopsided_run(seed, if is_sparse { 0.9 } else { 0.2 })
}

fn expect_lopsided_run(seed: u32, gaps: F64) {
  var rng = random.new(Int(seed)), shares = ""
  widths = List.filled_by(rng.between(1, 4), _ => [1, 2, 3, 40][rng.below(4)])
  var responses = List.filled_by(widths.size, t => "T{t}").join(",")
  for row in 0..40 + rng.below(20) {
    cells = widths.map(width => {
      if row >= width and rng.chance(gaps) { return Text("NA") }
      "{if row < 40 { row % width } else { rng.below(width) }}"
    })

    responses.add("\n{cells.join(",")}".repeat(if rng.chance(0.05) { 300 } else { 1 }))
  }

  for t, width in widths {
    for c in 0..width { shares.add("T{t},{c},{10.pow(rng.between(3, 10))}\n") }
  }

  cap: Cap? = if rng.chance(0.3) { none } else { [10, 11, 13, 50, 1000][rng.below(5)] }
  expect Run(sample_of(responses, shares), cap, 100).steps.size <= 300 * widths.size + 1
}

// The same as `generated`, but each person may have skipped any of the traits.
fn with_gaps(people: [[Level?; 3]], pulls: [[Pull; 3]; 3]) -> Sample {
  base = generated([], pulls)
  profiles = people.map(person => person.map(level => Size(level.map(it => Int(it)) else 3)))
  Sample(Coding { traits: base.traits, profiles: base.profiles + profiles })
}

test "a step spares those who didn't answer, and the others keep their total, under any cap" (
  people: List<[Level?; 3]>,
  pulls: [[Pull; 3]; 3],
  tenths: Pull?,
) {
  expect_spared(people, Run(with_gaps(people, pulls), tenths.map(it => Cap(it + 9)), 1000))
}

test "that holds even once most weights are down to a millionth" {
  var people: List<[Level?; 3]> = [[none, none, 0]]
  for _ in 0..30 { people.push([1, none, 0]) }
  expect_spared(people, Run(with_gaps(people, [[18, 24, 2], [3, 3, 3], [3, 27, 12]]), none, 1000))
}

fn expect_spared(people: [[Level?; 3]], run: Run) {
  for step in 1..run.steps.size {
    before = weights.of_responses(run.sample, run.steps[step - 1].weights)
    after = weights.of_responses(run.sample, run.steps[step].weights)
    for r, person in people {
      if person[(step - 1) % 3] is none { expect after[r + 3] == before[r + 3] }
    }

    expect (after.sum(it => Int(it)) - after.size * weights.one).abs() <= after.size
  }
}

test "with gaps too, every step agrees with the textbook, or if it's capped with the search" (
  people: List<[Level?; 3]>,
  pulls: [[Pull; 3]; 3],
  tenths: Pull?,
) {
  run = Run(with_gaps(people, pulls), tenths.map(it => Cap(it + 9)), 1000)
  if run.cap is some(cap) {
    expect_capped_steps(run, F64(cap) / 10.0)
  } else {
    expect_textbook(run)
  }
}

fn plain_worst_miss(sample: Sample, by_group: [Weight]) -> F64 {
  var worst = 0.0
  for t, scheme in sample.traits {
    var held = [0.0; 4]
    for r, profile in sample.profiles { held[profile[t]] += F64(by_group[sample.group_of[r]]) }
    for c, category in scheme.categories {
      worst = max(worst, (held[c] / held[..3].sum() - F64(category.target) / 1e6).abs())
    }
  }

  worst
}

test "a review compares the worst misses among those who answered" (
  people: List<[Level?; 3]>,
  pulls: [[Pull; 3]; 3],
) {
  run = Run(with_gaps(people, pulls), none, 1000)
  for step in 1..min(run.steps.size, 12) {
    (before, after) = (run.steps[step - 1].weights, run.steps[step].weights)
    gain = 0.99 * plain_worst_miss(run.sample, before) - plain_worst_miss(run.sample, after)
    if gain.abs() > 1e-12 {
      expect misses.have_improved(run.sample, before, after) == (gain > 0.0)
    }
  }
}
