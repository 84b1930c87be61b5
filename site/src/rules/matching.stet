// What a step has to achieve. The scaling is done in floats and isn't proved, so each step's
// weights are checked here, in whole numbers, before they join a run.
import ./plan { Cap }
import ./sample { Sample }
import ./sums { weight_in, weight_of_all }
import ./weights { Weight, one }

// The weights average one, and no category of trait `t` is short of its share of those who
// answered, unless its responses are all at the cap. Rounding may move each response's weight by a
// millionth.
pub spec fn matches(sample: Sample, by_group: [Weight], t: Int, cap: Cap?) -> Bool {
  require by_group.size == sample.groups.size, 0 <= t < sample.traits.size

  size = sample.profiles.size
  categories = sample.traits[t].categories

  // This is a million, but for the rounding of each target.
  all_targets = categories.sum(category => category.target)
  to_share = size * one - weight_in(sample, by_group, t, categories.size)
  size * (one - 1) <= weight_of_all(sample, by_group) <= size * (one + 1)
    and every c, category in categories {
      held = weight_in(sample, by_group, t, c) + size
      respondents = sample.profiles.count(profile => profile.get(t) == c)
      held * all_targets >= category.target * to_share
        or (cap is some(tenths) and held * 10 >= respondents * tenths * one)
    }
}

pub fn is_matched(sample: Sample, by_group: [Weight], t: Size, cap: Cap?, counts: [Size]) -> Bool {
  require by_group.size == sample.groups.size, t < sample.traits.size
  proved require sample.has_counts(t, counts)
  claim result == matches(sample, by_group, t, cap)

  size = sample.size()
  if (sums.total(sample, by_group) - size * one).abs() > size { return false }
  categories = sample.traits[t].categories
  all_targets = categories.sum(category => Int(category.target))
  parts = sums.tally(sample, by_group, t).parts
  to_share = size * one - parts[sample.traits[t].no_answer()]
  for c, category in categories {
    held = parts[c] + size
    is_short = held * all_targets < category.target * to_share
    is_full = cap is some(tenths) and held * 10 >= counts[c] * tenths * one
    if is_short and not is_full { return false }
  }

  true
}
