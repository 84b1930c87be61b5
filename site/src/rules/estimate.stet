// The arithmetic of an estimate, from the values and their weights.
import ./raking { Run }
import ./sample { Sample }
import ./weights { Weight }

// A group's answers, added up once so that each step's estimate is quick.
data Sums { answered: F64 = 0.0, values: F64 = 0.0, squares: F64 = 0.0 }

fn sum_by_group(sample: Sample, values: [F64?]) -> List<Sums> {
  var by_group = List.filled(sample.groups.size, Sums {})
  for response, group in sample.group_of {
    value = values[response] else continue
    edit sums = by_group[group]
    sums.answered += 1.0
    sums.values += value
    sums.squares += value * value
  }

  by_group
}

// `margin` is a rough 95% margin of error, from the effective size of those who answered.
pub data Estimate { value: F64, margin: F64 }

pub fn over_run(run: Run, values: [F64?]) -> List<Estimate> {
  by_group = sum_by_group(run.sample, values)
  run.steps.map(step => at_step(by_group, step.weights))
}

// Someone must have answered, as they have for every outcome that `outcome.choices` lists.
fn at_step(by_group: [Sums], group_weights: [Weight]) -> Estimate {
  var total = 0.0, weight_squares = 0.0, values = 0.0, squares = 0.0
  for at, sums in by_group {
    weight = weights.multiple(group_weights[at])
    total += weight * sums.answered
    weight_squares += weight * weight * sums.answered
    values += weight * sums.values
    squares += weight * sums.squares
  }

  mean = values / total
  variance = max(0.0, squares / total - mean * mean)
  Estimate { value: mean, margin: 1.96 * (variance * weight_squares).sqrt() / total }
}

// The weighted average of the values that are there, for weights that were kept by response.
pub fn average(by_response: [Weight], values: [F64?]) -> F64? {
  var total = 0.0, sum = 0.0
  for response, weight in by_response {
    value = values[response] else continue
    total += F64(weight)
    sum += F64(weight) * value
  }

  if total > 0.0 { sum / total } else { none }
}
