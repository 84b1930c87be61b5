// How far weights are from their targets: the worst miss, and whether it's shrinking.
import ./population { Share, everyone }
import ./sample { Sample }
import ./sums { tally, weight_answering, weight_in }
import ./weights { Weight }

// The worst miss over all targets is at least 1% smaller under `after` than under `before`. That's
// so just when each trait's worst miss is now that much smaller than some trait's was.
pub spec fn misses_by_less(sample: Sample, before: [Weight], after: [Weight]) -> Bool {
  require before.size == after.size == sample.groups.size

  every t in 0..sample.traits.size {
    any u in 0..sample.traits.size { is_smaller_miss(sample, before, u, after, t) }
  }
}

spec fn is_smaller_miss(sample: Sample, before: [Weight], u: Int, after: [Weight], t: Int) -> Bool {
  require before.size == after.size == sample.groups.size
  require 0 <= u < sample.traits.size, 0 <= t < sample.traits.size

  any was: Int {
    any now: Int {
      is_worst_miss(sample, before, u, was)
        and is_worst_miss(sample, after, t, now)
        and 100 * now * weight_answering(sample, before, u)
          <= 99 * was * weight_answering(sample, after, t)
    }
  }
}

spec fn is_worst_miss(sample: Sample, weights: [Weight], t: Int, worst: Int) -> Bool {
  require weights.size == sample.groups.size, 0 <= t < sample.traits.size

  width = sample.traits[t].categories.size
  every c in 0..width { miss(sample, weights, t, c) <= worst }
    and (worst == 0 or worst > 0 and any c in 0..width { miss(sample, weights, t, c) == worst })
}

// How far a category is from its target, in millionths, times the weight of those who answered.
// The claims go by this, so it stays apart from `amount_off`, which they check.
spec fn miss(sample: Sample, weights: [Weight], t: Int, c: Int) -> Int {
  require weights.size == sample.groups.size
  require 0 <= t < sample.traits.size, 0 <= c < sample.traits[t].categories.size

  target = sample.traits[t].categories[c].target
  answering = weight_answering(sample, weights, t)
  (weight_in(sample, weights, t, c) * 1_000_000 - target * answering).abs()
}

// How far `part` is from its target's share of `whole`, in millionths, times `whole`.
pub fn amount_off(part: Int, whole: Int, target: Share) -> Int {
  (part * everyone - target * whole).abs()
}

pub fn have_improved(sample: Sample, before: [Weight], after: [Weight]) -> Bool {
  require before.size == after.size == sample.groups.size
  claim result == misses_by_less(sample, before, after)

  earlier = List.filled_by(sample.traits.size, t => worst_miss(sample, before, t))
  later = List.filled_by(sample.traits.size, t => worst_miss(sample, after, t))
  later.all(now => earlier.any(was => now.improves_on(was)))
}

// A target is missed by `amount / answering` millionths.
data Miss { amount: Int, answering: Int }

fn Miss.exceeds(self, other: Miss) -> Bool {
  i128(@amount) * other.answering > i128(other.amount) * @answering
}

fn Miss.improves_on(self, was: Miss) -> Bool {
  100 * i128(@amount) * was.answering <= 99 * i128(was.amount) * @answering
}

fn worst_miss(sample: Sample, weights: [Weight], t: Size) -> Miss {
  require weights.size == sample.groups.size, t < sample.traits.size
  claim is_worst_miss(sample, weights, t, result.amount)
  claim result.answering == weight_answering(sample, weights, t)

  held = tally(sample, weights, t)
  var amount = 0
  for c, category in sample.traits[t].categories {
    amount = max(amount, amount_off(held.parts[c], held.answering, category.target))
  }

  Miss { amount, answering: held.answering }
}

// Category `c` of trait `t`, and its miss in hundredths of a point, rounded up.
pub data Furthest { t: Size, c: Size, hundredths: Int }

// No category misses by more, and each one before it misses by less.
pub spec fn is_furthest(sample: Sample, weights: [Weight], t: Int, c: Int) -> Bool {
  require weights.size == sample.groups.size

  0 <= t < sample.traits.size
    and 0 <= c < sample.traits[t].categories.size
    and every u, scheme in sample.traits {
      every d in 0..scheme.categories.size {
        own = miss(sample, weights, t, c) * weight_answering(sample, weights, u)
        other = miss(sample, weights, u, d) * weight_answering(sample, weights, t)
        if u < t or (u == t and d < c) { other < own } else { other <= own }
      }
    }
}

pub spec fn is_rounded_up(sample: Sample, weights: [Weight], worst: Furthest) -> Bool {
  require weights.size == sample.groups.size
  require worst.t < sample.traits.size, worst.c < sample.traits[worst.t].categories.size

  hundredth = 100 * weight_answering(sample, weights, worst.t)
  (worst.hundredths - 1) * hundredth
    < miss(sample, weights, worst.t, worst.c)
    <= worst.hundredths * hundredth
}

// Misses are compared as exact fractions, since floats would break ties and round up too far.
pub fn furthest_off(sample: Sample, weights: [Weight]) -> Furthest {
  require weights.size == sample.groups.size
  claim is_furthest(sample, weights, result.t, result.c)
  claim is_rounded_up(sample, weights, result)

  by_trait = List.filled_by(sample.traits.size, t => worst_miss(sample, weights, t))
  t = by_trait.find_where(own => by_trait.all(other => not other.exceeds(own)))
    else panic("a run has a trait")

  // `worst_miss` could keep its category, but its proof would then need a long search.
  (worst, held, categories) = (by_trait[t], tally(sample, weights, t), sample.traits[t].categories)
  amounts = List.filled_by(categories.size, c => {
    amount_off(held.parts[c], held.answering, categories[c].target)
  })

  c = amounts.find(worst.amount) else panic("a trait has a category")
  Furthest { t, c, hundredths: worst.amount.ceil_div(100 * worst.answering) }
}
