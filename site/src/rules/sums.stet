// Adds up the weight in a sample, and in each of its categories.
import ./sample { Group, Sample }
import ./weights { Weight }

part proofs/sums

// The weight of the responses in category `c` of trait `t`, added up one response at a time.
pub spec fn weight_in(sample: Sample, weights: [Weight], t: Int, c: Int) -> Int {
  require weights.size == sample.groups.size

  sample.group_of.sum(group => if sample.groups[group].profile.get(t) == c {
    weights[group]
  } else {
    0
  })
}

pub spec fn weight_of_all(sample: Sample, weights: [Weight]) -> Int {
  require weights.size == sample.groups.size

  sample.group_of.sum(group => weights[group])
}

// The weight of those who answered trait `t`, which its targets are shares of.
pub spec fn weight_answering(sample: Sample, weights: [Weight], t: Int) -> Int {
  require weights.size == sample.groups.size, 0 <= t < sample.traits.size

  weight_of_all(sample, weights) - weight_in(sample, weights, t, sample.traits[t].categories.size)
}

pub fn total(sample: Sample, weights: [Weight]) -> Int {
  require weights.size == sample.groups.size
  claim result == weight_of_all(sample, weights)

  var sum = 0
  for at, group in sample.groups {
    invariant sum == all_so_far(sample.group_of, weights, at)

    proof all_grows_by_group(sample.group_of, weights, at)
    sum += group.size * weights[at]
  }

  sum
}

// `parts` has the weight in each of a trait's categories, and last that of those who gave no
// answer. The others' weights add up to `answering`.
pub data Tally { parts: List<Int>, answering: Int }

pub fn tally(sample: Sample, weights: [Weight], t: Size) -> Tally {
  require weights.size == sample.groups.size, t < sample.traits.size
  claim result.parts.size == sample.traits[t].categories.size + 1
  claim every c, part in result.parts { part == weight_in(sample, weights, t, c) }
  claim result.answering == weight_answering(sample, weights, t)

  var parts = List.filled(sample.traits[t].categories.size + 1, 0)
  for at, group in sample.groups {
    invariant every c, part in parts {
      part == part_so_far(sample.group_of, sample.groups, weights, t, c, at)
    }

    invariant parts.sum() == all_so_far(sample.group_of, weights, at)

    proof parts_grow_by_group(sample.group_of, sample.groups, weights, t, at)
    proof all_grows_by_group(sample.group_of, weights, at)
    parts[group.profile[t]] += group.size * weights[at]
  }

  answering = parts.sum() - parts[sample.traits[t].no_answer()]
  Tally { parts, answering }
}
