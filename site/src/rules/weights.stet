// Weights, and whether they meet their targets. A weight is a whole number of millionths, so the
// weights that are judged here are exactly the ones that are exported. Shares don't depend on the
// unit, so weights that have been rounded to people are judged here too.
import ./plan { Tolerance }
import ./population { Share, everyone }
import ./sample { Group, Sample }
import ./survey

// The weight that every response starts with, which stays the average.
pub const one = 1_000_000

// One response could at most stand in for all the others.
pub const heaviest = one * survey.max_responses

pub type Weight = Int where 1 <= it <= heaviest

// Hands each response the weight of its group.
pub fn of_responses(sample: Sample, weights: [Weight]) -> List<Weight> {
  require weights.size == sample.groups.size

  // Each response has exactly one weight, which is its group's and is positive.
  claim result.size == sample.profiles.size
  claim every response, weight in result {
    weight > 0 and weight == weights[sample.group_of[response]]
  }

  // Identical combinations of categories get identical weights.
  claim every a in 0..result.size {
    every b in 0..a {
      if sample.profiles[a] == sample.profiles[b] { result[a] == result[b] }
    }
  }

  sample.group_of.map(group => weights[group])
}

// The weight of the responses in category `c` of trait `t`, added up one response at a time.
pub spec fn weight_in(sample: Sample, weights: [Weight], t: Int, c: Int) -> Int {
  require weights.size == sample.groups.size

  sample.group_of.sum(group => if sample.groups[group].profile.get(t) == c {
    weights[group]
  } else {
    0
  })
}

pub spec fn weight_of_all(sample: Sample, weights: [Weight]) -> Int {
  require weights.size == sample.groups.size

  sample.group_of.sum(group => weights[group])
}

// The weight of those who answered trait `t`, which its targets are shares of.
pub spec fn weight_answering(sample: Sample, weights: [Weight], t: Int) -> Int {
  require weights.size == sample.groups.size, 0 <= t < sample.traits.size

  weight_of_all(sample, weights) - weight_in(sample, weights, t, sample.traits[t].categories.size)
}

// What it means to have converged: every category of every trait is within tolerance of its
// target, among those who answered that trait, under the same weights.
pub spec fn meets_targets(sample: Sample, weights: [Weight], tolerance: Int) -> Bool {
  require weights.size == sample.groups.size

  every t, scheme in sample.traits {
    every c in 0..scheme.categories.size { meets_target(sample, weights, tolerance, t, c) }
  }
}

pub spec fn meets_target(
  sample: Sample,
  weights: [Weight],
  tolerance: Int,
  t: Int,
  c: Int,
) -> Bool {
  require weights.size == sample.groups.size
  require 0 <= t < sample.traits.size, 0 <= c < sample.traits[t].categories.size

  (all, target) = (weight_answering(sample, weights, t), sample.traits[t].categories[c].target)
  (target - tolerance) * all
    <= weight_in(sample, weights, t, c) * 1_000_000
    <= (target + tolerance) * all
}

// The worst miss over all targets is at least 1% smaller under `after` than under `before`. That's
// so just when each trait's worst miss is now that much smaller than some trait's was.
pub spec fn misses_by_less(sample: Sample, before: [Weight], after: [Weight]) -> Bool {
  require before.size == after.size == sample.groups.size

  every t in 0..sample.traits.size {
    any u in 0..sample.traits.size { is_smaller_miss(sample, before, u, after, t) }
  }
}

spec fn is_smaller_miss(sample: Sample, before: [Weight], u: Int, after: [Weight], t: Int) -> Bool {
  require before.size == after.size == sample.groups.size
  require 0 <= u < sample.traits.size, 0 <= t < sample.traits.size

  any was: Int {
    any now: Int {
      is_worst_miss(sample, before, u, was)
        and is_worst_miss(sample, after, t, now)
        and 100 * now * weight_answering(sample, before, u)
          <= 99 * was * weight_answering(sample, after, t)
    }
  }
}

spec fn is_worst_miss(sample: Sample, weights: [Weight], t: Int, worst: Int) -> Bool {
  require weights.size == sample.groups.size, 0 <= t < sample.traits.size

  width = sample.traits[t].categories.size
  every c in 0..width { miss(sample, weights, t, c) <= worst }
    and (worst == 0 or worst > 0 and any c in 0..width { miss(sample, weights, t, c) == worst })
}

// How far a category is from its target, in millionths, times the weight of those who answered.
spec fn miss(sample: Sample, weights: [Weight], t: Int, c: Int) -> Int {
  require weights.size == sample.groups.size
  require 0 <= t < sample.traits.size, 0 <= c < sample.traits[t].categories.size

  target = sample.traits[t].categories[c].target
  answering = weight_answering(sample, weights, t)
  (weight_in(sample, weights, t, c) * 1_000_000 - target * answering).abs()
}

pub fn total(sample: Sample, weights: [Weight]) -> Int {
  require weights.size == sample.groups.size
  claim result == weight_of_all(sample, weights)

  var sum = 0
  for at, group in sample.groups {
    invariant sum == all_so_far(sample.group_of, weights, at)

    proof all_grows_by_group(sample.group_of, weights, at)
    sum += group.size * weights[at]
  }

  sum
}

// The weight in each of a trait's categories, and last the weight of those who gave no answer.
pub fn tally(sample: Sample, weights: [Weight], t: Size) -> List<Int> {
  require weights.size == sample.groups.size, t < sample.traits.size
  claim result.size == sample.traits[t].categories.size + 1
  claim every c, sum in result { sum == weight_in(sample, weights, t, c) }

  var sums = List.filled(sample.traits[t].categories.size + 1, 0)
  for at, group in sample.groups {
    invariant every c, sum in sums {
      sum == part_so_far(sample.group_of, sample.groups, weights, t, c, at)
    }

    proof parts_grow_by_group(sample.group_of, sample.groups, weights, t, at)
    sums[group.profile[t]] += group.size * weights[at]
  }

  sums
}

pub fn is_within(part: Int, whole: Int, target: Share, tolerance: Tolerance) -> Bool {
  (part * everyone - target * whole).abs() <= tolerance * whole
}

pub fn are_on_target(sample: Sample, weights: [Weight], tolerance: Tolerance) -> Bool {
  require weights.size == sample.groups.size
  claim result == meets_targets(sample, weights, tolerance)

  whole = total(sample, weights)
  for t, scheme in sample.traits {
    parts = tally(sample, weights, t)
    answering = whole - parts[scheme.no_answer()]
    for c, category in scheme.categories {
      if not is_within(parts[c], answering, category.target, tolerance) { return false }
    }
  }

  true
}

pub fn have_improved(sample: Sample, before: [Weight], after: [Weight]) -> Bool {
  require before.size == after.size == sample.groups.size
  claim result == misses_by_less(sample, before, after)

  earlier = List.filled_by(sample.traits.size, t => worst_miss(sample, before, t))
  later = List.filled_by(sample.traits.size, t => worst_miss(sample, after, t))
  later.all(now => earlier.any(was => now.improves_on(was)))
}

// A target is missed by `amount / answering` millionths.
data Miss { amount: Int, answering: Int }

fn Miss.exceeds(self, other: Miss) -> Bool {
  i128(@amount) * other.answering > i128(other.amount) * @answering
}

fn Miss.improves_on(self, was: Miss) -> Bool {
  100 * i128(@amount) * was.answering <= 99 * i128(was.amount) * @answering
}

fn worst_miss(sample: Sample, weights: [Weight], t: Size) -> Miss {
  require weights.size == sample.groups.size, t < sample.traits.size
  claim is_worst_miss(sample, weights, t, result.amount)
  claim result.answering == weight_answering(sample, weights, t)

  parts = tally(sample, weights, t)
  answering = total(sample, weights) - parts[sample.traits[t].no_answer()]
  var amount = 0
  for c, category in sample.traits[t].categories {
    amount = max(amount, (parts[c] * everyone - category.target * answering).abs())
  }

  Miss { amount, answering }
}

// Category `c` of trait `t`, and its miss in hundredths of a point, rounded up.
pub data Furthest { t: Size, c: Size, hundredths: Int }

// No category misses by more, and each one before it misses by less.
pub spec fn is_furthest(sample: Sample, weights: [Weight], t: Int, c: Int) -> Bool {
  require weights.size == sample.groups.size

  0 <= t < sample.traits.size
    and 0 <= c < sample.traits[t].categories.size
    and every u, scheme in sample.traits {
      every d in 0..scheme.categories.size {
        own = miss(sample, weights, t, c) * weight_answering(sample, weights, u)
        other = miss(sample, weights, u, d) * weight_answering(sample, weights, t)
        if u < t or (u == t and d < c) { other < own } else { other <= own }
      }
    }
}

// Misses are compared as exact fractions, since floats would break ties and round up too far.
pub fn furthest_off(sample: Sample, weights: [Weight]) -> Furthest {
  require weights.size == sample.groups.size
  claim is_furthest(sample, weights, result.t, result.c)
  claim (result.hundredths - 1) * 100 * weight_answering(sample, weights, result.t)
    < miss(sample, weights, result.t, result.c)
    <= result.hundredths * 100 * weight_answering(sample, weights, result.t)

  by_trait = List.filled_by(sample.traits.size, t => worst_miss(sample, weights, t))
  t = by_trait.find_where(own => by_trait.all(other => not other.exceeds(own)))
    else panic("a run has a trait")
  (worst, parts, categories) = (by_trait[t], tally(sample, weights, t), sample.traits[t].categories)
  amounts = List.filled_by(categories.size, c => {
    (parts[c] * everyone - categories[c].target * worst.answering).abs()
  })

  c = amounts.find(worst.amount) else panic("a trait has a category")
  Furthest { t, c, hundredths: worst.amount.ceil_div(100 * worst.answering) }
}

// Writes a weight with all six of its decimals, so even the smallest isn't written as zero.
pub fn written(weight: Weight) -> Text {
  claim result.cut('.') is (units, some(millionths))
    and millionths.size == 6
    and units.to_int() == weight / 1_000_000
    and millionths.to_int() == weight % 1_000_000

  "{weight / one}.{(weight % one).zero_pad(6)}"
}

// A weight as a multiple of the average.
pub fn multiple(weight: Int) -> F64 { F64(weight) / F64(one) }

// The code adds up a group at a time, and the claims a response at a time. The rest of this file
// shows that those agree, by summing the responses that are in the first `done` groups.

spec fn all_so_far(group_of: [Size], weights: [Weight], done: Int) -> Int {
  require done <= weights.size

  group_of.sum(g => if g < done { weights[g] } else { 0 })
}

proof fn all_grows_by_group(group_of: [Size], weights: [Weight], next: Size) {
  require next < weights.size
  claim all_so_far(group_of, weights, next + 1)
    == all_so_far(group_of, weights, next) + group_of.count(g => g == next) * weights[next]
}

spec fn part_so_far(
  group_of: [Size],
  groups: [Group],
  weights: [Weight],
  t: Int,
  c: Int,
  done: Int,
) -> Int {
  require done <= weights.size == groups.size

  group_of.sum(g => if g < done and groups[g].profile.get(t) == c { weights[g] } else { 0 })
}

proof fn parts_grow_by_group(
  group_of: [Size],
  groups: [Group],
  weights: [Weight],
  t: Int,
  next: Size,
) {
  require next < weights.size == groups.size
  claim every c: Int {
    added = if groups[next].profile.get(t) == c {
      group_of.count(g => g == next) * weights[next]
    } else {
      0
    }

    part_so_far(group_of, groups, weights, t, c, next + 1)
      == part_so_far(group_of, groups, weights, t, c, next) + added
  }
}
