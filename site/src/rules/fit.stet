// How well the weights at one step fit the population, and what they cost in precision.
import ./population { everyone }
import ./raking { Run }
import ./sample { Sample }
import ./weights { Weight }

// Shares are in percent, so a gap is in percentage points.
pub data CategoryFit { name: Text, respondents: Size, share: F64, target: F64, is_within: Bool }
pub data TraitFit { name: Text, categories: List<CategoryFit> }

pub fn CategoryFit.gap(self) -> F64 { @share - @target }

pub fn TraitFit.is_within(self) -> Bool { @categories.all(category => category.is_within) }

// The category that's furthest from its target.
pub fn TraitFit.worst(self) -> CategoryFit {
  @categories.max_by(category => category.gap().abs()) else panic("a trait has a category")
}

pub fn TraitFit.gap(self) -> F64 { @worst().gap().abs() }

pub fn percent(millionths: Int) -> F64 { F64(millionths) * 100.0 / F64(everyone) }

// Returns the fit of each trait, at each step.
pub fn of_run(run: Run) -> List<List<TraitFit>> {
  sample = run.sample
  respondents = List.filled_by(sample.traits.size, t => sample.respondents(t))
  run.steps.map(step => {
    whole = weights.total(sample, step.weights)
    List.filled_by(sample.traits.size, t => {
      scheme = sample.traits[t]
      parts = weights.tally(sample, step.weights, t)
      categories = List.filled_by(parts.size, c => CategoryFit {
        name: scheme.categories[c].name(),
        respondents: respondents[t][c],
        share: 100.0 * F64(parts[c]) / F64(whole),
        target: percent(scheme.categories[c].target),
        is_within: weights.is_within(parts[c], whole, scheme.categories[c].target, run.tolerance),
      })

      TraitFit { name: scheme.name, categories }
    })
  })
}

// Kish's effective sample size: how many equally weighted responses would be as precise as these.
pub fn effective_size(sample: Sample, by_group: [Weight]) -> F64 {
  var sum = 0.0, squares = 0.0
  for at, group in sample.groups {
    weight = weights.multiple(by_group[at])
    sum += F64(group.size) * weight
    squares += F64(group.size) * weight * weight
  }

  sum * sum / squares
}

pub fn largest_weight(by_group: [Weight]) -> F64 {
  weights.multiple(by_group.max() else panic("a sample has a group"))
}
