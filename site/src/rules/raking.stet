// Raking: scale the weights to match one trait, then the next, and go round until all of them
// match.
import ./matching { matches }
import ./misses
import ./plan { Cap, Tolerance }
import ./sample { Sample }
import ./scaling { Part }
import ./tolerance { are_on_target, meets_targets }
import ./weights { Weight }

// A run is reviewed after its first rounds and then at intervals, and goes on only if it's
// improving.
const first_rounds = 60
const review_rounds = 10
const max_rounds = 300

// The weight of each group after a step.
pub data Step { weights: List<Weight> }

// A run has `stalled` if a whole round left the weights where they were. It's `out_of_rounds` if it
// failed a review, and `still_improving` if it passed even the last.
pub type Ending = converged | stalled | out_of_rounds | still_improving

// Every step is kept, so that the page can rewind. Step 0 has the equal weights that it starts
// from.
pub type Run {
  pub readonly sample: Sample,
  pub readonly cap: Cap?,
  pub readonly tolerance: Tolerance,
  pub readonly steps: List<Step>,
  pub readonly ending: Ending,
}
  claim @steps.size >= 1
  claim every step in @steps { step.weights.size == @sample.groups.size }
  // No weight is ever over the cap, which is in tenths.
  claim if @cap is some(tenths) {
    every step in @steps {
      every weight in step.weights { weight * 10 <= tenths * weights.one }
    }
  }
  // The run says that it converged just when its last weights meet every target at once.
  claim (@ending == :converged)
    == meets_targets(@sample, @steps[@steps.size - 1].weights, @tolerance)
  // It never goes on from weights that meet them.
  claim every step in @steps[..@steps.size - 1] {
    not meets_targets(@sample, step.weights, @tolerance)
  }
  // It starts from equal weights, and each step matches the next trait as far as the cap allows.
  claim every weight in @steps[0].weights { weight == weights.one }
  claim takes_turns(@sample, @steps, @cap)
  // No step changes the weight of a response that has no answer to its trait.
  claim spares_unanswered(@sample, @steps)
  // It's stuck only after a whole round that left the weights as they were.
  claim if @ending == :stalled {
    round = @sample.traits.size
    @steps.size > round > 0
      and (@steps.size - 1) % round == 0
      and have_near_weights(@steps[@steps.size - 1 - round], @steps[@steps.size - 1])
  }
  // It's given up as hopeless only at a review, and never while it's closing in on its targets.
  claim if @ending == :out_of_rounds {
    is_review(@sample, @steps.size - 1) and not is_closing_in(@sample, @steps, @steps.size - 1)
  }
  // It goes on from a review only if it's closing in, and never past round 300.
  claim passes_reviews(@sample, @steps)
  claim @steps.size - 1 <= 300 * @sample.traits.size
  claim if @ending == :still_improving {
    @steps.size - 1 == 300 * @sample.traits.size and is_closing_in(@sample, @steps, @steps.size - 1)
  }

// The step ends round 60, or a tenth round after it.
spec fn is_review(sample: Sample, at: Int) -> Bool {
  round = sample.traits.size
  round > 0 and at % round == 0 and at / round >= 60 and at / round % 10 == 0
}

spec fn passes_reviews(sample: Sample, steps: [Step]) -> Bool {
  every at in 0..steps.size - 1 {
    if is_review(sample, at) { is_closing_in(sample, steps, at) }
  }
}

// The worst miss at a step is at least 1% smaller than it was ten rounds earlier.
spec fn is_closing_in(sample: Sample, steps: [Step], at: Int) -> Bool {
  earlier = at - 10 * sample.traits.size
  0 <= earlier <= at < steps.size
    and steps[earlier].weights.size == steps[at].weights.size == sample.groups.size
    and misses.misses_by_less(sample, steps[earlier].weights, steps[at].weights)
}

spec fn takes_turns(sample: Sample, steps: [Step], cap: Cap?) -> Bool {
  every done in 0..steps.size - 1 {
    by_group = steps[done + 1].weights
    sample.traits.size > 0
      and by_group.size == sample.groups.size
      and matches(sample, by_group, done % sample.traits.size, cap)
  }
}

spec fn spares_unanswered(sample: Sample, steps: [Step]) -> Bool {
  every done in 0..steps.size - 1 {
    sample.traits.size > 0
      and spares(sample, done % sample.traits.size, steps[done], steps[done + 1])
  }
}

spec fn spares(sample: Sample, t: Int, before: Step, after: Step) -> Bool {
  require 0 <= t < sample.traits.size

  before.weights.size == after.weights.size == sample.groups.size
    and every g, group in sample.groups {
      if group.profile.get(t) == sample.traits[t].categories.size {
        after.weights[g] == before.weights[g]
      }
    }
}

// No weight differs by more than two parts in a million, and rounding.
spec fn have_near_weights(before: Step, after: Step) -> Bool {
  before.weights.size == after.weights.size and every g, weight in before.weights {
    (after.weights[g] - weight).abs() <= weight / 500_000 + 2
  }
}

pub fn Run.new(take sample: Sample, cap: Cap?, tolerance: Tolerance) -> Run {
  claim result.sample == sample and result.cap == cap and result.tolerance == tolerance

  ceiling = ceiling_of(cap)
  counts = List.filled_by(sample.traits.size, t => sample.respondents(t))

  // These are what the weights would be without the cap. Keeping them means that a capped run
  // heads for the same weights whichever order the traits are matched in, if everyone answered.
  var uncapped = List.filled(sample.groups.size, 1.0)
  var round_start = copy uncapped
  var steps: List<Step> = [capped(uncapped, ceiling)]
  var ending = Ending.converged
  while not are_on_target(sample, steps[steps.size - 1].weights, tolerance) {
    invariant takes_turns(sample, steps, cap)
    invariant spares_unanswered(sample, steps)
    invariant steps[steps.size - 1] == capped(uncapped, ceiling)
    invariant passes_reviews(sample, steps)
    invariant every step in steps[..steps.size - 1] {
      not meets_targets(sample, step.weights, tolerance)
    }

    done = steps.size - 1
    t = done % sample.traits.size
    if t == 0 and done > 0 {
      // The cap can hold the weights still for a while, so the uncapped ones must be still too.
      if is_same(steps[done - sample.traits.size], steps[done])
          and is_unmoved(round_start, uncapped) {
        ending = :stalled
        break
      }

      rounds = done / sample.traits.size
      if rounds >= first_rounds and rounds % review_rounds == 0 {
        earlier = steps[done - review_rounds * sample.traits.size]
        if not misses.have_improved(sample, earlier.weights, steps[done].weights) {
          ending = :out_of_rounds
          break
        }

        if rounds == max_rounds {
          ending = :still_improving
          break
        }
      }

      round_start = copy uncapped
    }

    match_trait(sample, t, weights.multiple(ceiling), edit uncapped)
    step = capped(uncapped, ceiling)
    if not matching.is_matched(sample, step.weights, t, cap, counts[t]) {
      panic("a step matches its trait as far as the cap allows")
    }

    prove spares(sample, t, steps[done], step)
    steps.push(step)
  }

  Run { sample, cap, tolerance, steps, ending }
}

pub fn ceiling_of(cap: Cap?) -> Weight {
  if cap is some(tenths) { tenths * (weights.one / 10) } else { weights.heaviest }
}

fn capped(uncapped: [F64], ceiling: Weight) -> Step {
  Step {
    weights: uncapped.map(weight => (weight * F64(weights.one)).round().to_int_clamped(1, ceiling)),
  }
}

fn is_same(before: Step, after: Step) -> Bool {
  require before.weights.size == after.weights.size
  claim result == have_near_weights(before, after)

  for g, weight in before.weights {
    if (Int(after.weights[g]) - weight).abs() > weight / 500_000 + 2 { return false }
  }

  true
}

fn is_unmoved(before: [F64], after: [F64]) -> Bool {
  for at, weight in before {
    if not after[at].is_near(weight, weight * 1e-6) { return false }
  }

  true
}

// Multiplies all the weights in each of a trait's categories by one factor, and leaves alone those
// who gave no answer.
fn match_trait(sample: Sample, t: Size, ceiling: F64, edit uncapped: [F64]) {
  require uncapped.size == sample.groups.size, t < sample.traits.size
  claim every g, group in sample.groups {
    if group.profile.get(t) == sample.traits[t].categories.size {
      identical(uncapped[g], (old uncapped)[g])
    }
  }

  var members = List.filled(sample.traits[t].categories.size, List<Part>())
  no_answer = sample.traits[t].no_answer()
  for at, group in sample.groups {
    if group.profile[t] == no_answer { continue }
    size = F64(group.size)
    members[group.profile[t]].push(Part { amount: size * uncapped[at], limit: size * ceiling })
  }

  totals = category_totals(sample, t, members)
  factors = List.filled_by(members.size, c => scaling.factor_for(members[c], totals[c]))
  for at, group in sample.groups {
    if group.profile[t] == no_answer { continue }

    // Targets that conflict can push a weight towards zero or infinity for ever.
    uncapped[at] = (uncapped[at] * factors[group.profile[t]]).clamp(1e-30, 1e30)
  }
}

// The weight that each category should hold. If the cap keeps one short of its target, the others
// share the rest, so that the average weight stays at one and the cap keeps its meaning.
fn category_totals(sample: Sample, t: Size, members: [List<Part>]) -> List<F64> {
  categories = List.filled_by(members.size, c => Part {
    amount: F64(sample.traits[t].categories[c].target),
    limit: members[c].sum(member => member.limit),
  })

  factor = scaling.factor_for(categories, weight_to_share(sample, members))
  categories.map(category => category.scaled(factor))
}

// Those who answered keep their total weight. If that's everyone, it's known without rounding.
fn weight_to_share(sample: Sample, members: [List<Part>]) -> F64 {
  if members.sum(own => own.size) == sample.groups.size { return F64(sample.size()) }
  members.sum(own => own.sum(member => member.scaled(1.0)))
}

pub fn Run.last_step(self) -> Size { @steps.size - 1 }

pub fn Run.final_weights(self) -> [Weight] {
  claim result == @steps[@steps.size - 1].weights

  @steps[@last_step()].weights
}

// The trait that a step matches, and the round that it's in. Steps and rounds count from 1.
pub fn Run.trait_at(self, step: Int) -> Size {
  require step >= 1

  (step - 1) % @sample.traits.size
}

pub fn Run.round_at(self, step: Int) -> Int { step.ceil_div(@sample.traits.size) }

// Whether the last weights meet every target at once.
pub spec fn Run.ends_on_target(self) -> Bool {
  meets_targets(@sample, @steps[@steps.size - 1].weights, @tolerance)
}

// Whatever the page says or exports about convergence comes from here.
pub fn Run.is_converged_at(self, step: Size) -> Bool {
  claim result == (step < @steps.size and meets_targets(@sample, @steps[step].weights, @tolerance))

  step == @last_step() and @ending == :converged
}
