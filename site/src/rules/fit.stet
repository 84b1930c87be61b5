// How well the weights at one step fit the population, and what they cost in precision.
import ./plan { Tolerance }
import ./population { everyone }
import ./raking { Run }
import ./sample { Sample }
import ./sums { Tally }
import ./tolerance { is_within, meets_target, meets_targets }
import ./weights { Weight }

// Shares are in percent of those who answered, so a gap is in percentage points.
pub data CategoryFit { name: Text, respondents: Size, share: F64, target: F64, is_within: Bool }

// `unanswered` responses gave no answer, and the others' weights add up to `answering`.
pub data TraitFit { name: Text, categories: List<CategoryFit>, unanswered: Int, answering: F64 }

pub fn CategoryFit.gap(self) -> F64 { @share - @target }

pub fn TraitFit.is_within(self) -> Bool {
  claim result == every category in @categories { category.is_within }

  @categories.all(category => category.is_within)
}

// The category that's furthest from its target.
pub fn TraitFit.worst(self) -> CategoryFit {
  @categories.max_by(category => category.gap().abs()) else panic("a trait has a category")
}

pub fn TraitFit.gap(self) -> F64 { @worst().gap().abs() }

pub fn percent(millionths: Int) -> F64 { F64(millionths) * 100.0 / F64(everyone) }

// Returns the fit of each trait, at each step.
pub fn of_run(run: Run) -> List<List<TraitFit>> {
  claim result.size == run.steps.size
  claim every step, fits in result {
    fits.size == run.sample.traits.size and every t, fit in fits {
      is_fit_of(fit, run.sample, run.steps[step].weights, run.tolerance, t)
    }
  }

  // The traits are all shown as on target at just the step that's called converged.
  claim every step, fits in result {
    run.is_converged_at(step) == every fit in fits { fit.is_within() }
  }

  sample = run.sample
  respondents = List.filled_by(sample.traits.size, t => sample.respondents(t))
  run.steps.map(step => of_step(sample, step.weights, run.tolerance, respondents))
}

// Each category is marked under its own name, as on target just when it is.
pub spec fn is_fit_of(
  fit: TraitFit,
  sample: Sample,
  by_group: [Weight],
  tolerance: Int,
  t: Int,
) -> Bool {
  require by_group.size == sample.groups.size, 0 <= t < sample.traits.size

  fit.name == sample.traits[t].name
    and fit.categories.size == sample.traits[t].categories.size
    and every c, category in fit.categories {
      category.name == sample.traits[t].categories[c].name()
        and category.is_within == meets_target(sample, by_group, tolerance, t, c)
    }
}

fn of_step(
  sample: Sample,
  by_group: [Weight],
  tolerance: Tolerance,
  respondents: [List<Size>],
) -> List<TraitFit> {
  require by_group.size == sample.groups.size
  claim result.size == sample.traits.size
  claim every t, fit in result { is_fit_of(fit, sample, by_group, tolerance, t) }
  claim meets_targets(sample, by_group, tolerance) == every fit in result { fit.is_within() }

  List.filled_by(sample.traits.size, t => {
    scheme = sample.traits[t]
    Tally { parts, answering } = sums.tally(sample, by_group, t)
    categories = List.filled_by(scheme.categories.size, c => CategoryFit {
      name: scheme.categories[c].name(),
      respondents: respondents[t][c],
      share: 100.0 * F64(parts[c]) / F64(answering),
      target: percent(scheme.categories[c].target),
      is_within: is_within(parts[c], answering, scheme.categories[c].target, tolerance),
    })

    TraitFit {
      name: scheme.name,
      categories,
      unanswered: sample.size() - respondents[t].sum(),
      // This leaves out the weights' rounding, which would push up the cap that's asked for.
      answering: F64(sample.size()) - weights.multiple(parts[scheme.no_answer()]),
    }
  })
}

// Kish's effective sample size: how many equally weighted responses would be as precise as these.
pub fn effective_size(sample: Sample, by_group: [Weight]) -> F64 {
  var sum = 0.0, squares = 0.0
  for at, group in sample.groups {
    weight = weights.multiple(by_group[at])
    sum += F64(group.size) * weight
    squares += F64(group.size) * weight * weight
  }

  sum * sum / squares
}

pub fn largest_weight(by_group: [Weight]) -> F64 {
  weights.multiple(by_group.max() else panic("a sample has a group"))
}
