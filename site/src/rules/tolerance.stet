// Whether weights are close enough to their targets.
import ./misses
import ./plan { Tolerance }
import ./population { Share }
import ./sample { Sample }
import ./sums { tally, weight_answering, weight_in }
import ./weights { Weight }

// What it means to have converged: every category of every trait is within tolerance of its
// target, among those who answered that trait, under the same weights.
pub spec fn meets_targets(sample: Sample, weights: [Weight], tolerance: Int) -> Bool {
  require weights.size == sample.groups.size

  every t, scheme in sample.traits {
    every c in 0..scheme.categories.size { meets_target(sample, weights, tolerance, t, c) }
  }
}

pub spec fn meets_target(
  sample: Sample,
  weights: [Weight],
  tolerance: Int,
  t: Int,
  c: Int,
) -> Bool {
  require weights.size == sample.groups.size
  require 0 <= t < sample.traits.size, 0 <= c < sample.traits[t].categories.size

  (all, target) = (weight_answering(sample, weights, t), sample.traits[t].categories[c].target)
  (target - tolerance) * all
    <= weight_in(sample, weights, t, c) * 1_000_000
    <= (target + tolerance) * all
}

pub fn is_within(part: Int, whole: Int, target: Share, tolerance: Tolerance) -> Bool {
  misses.amount_off(part, whole, target) <= tolerance * whole
}

pub fn are_on_target(sample: Sample, weights: [Weight], tolerance: Tolerance) -> Bool {
  require weights.size == sample.groups.size
  claim result == meets_targets(sample, weights, tolerance)

  for t, scheme in sample.traits {
    held = tally(sample, weights, t)
    for c, category in scheme.categories {
      if not is_within(held.parts[c], held.answering, category.target, tolerance) { return false }
    }
  }

  true
}
