// Who ends up counting most.
import fields
import ./sample { Sample }
import ./sums
import ./weights { Weight }

// `weight` is each of the group's responses' own, and `share` is their percent of all the weight.
pub data Ranked { group: Int, name: Text, responses: Int, weight: F64, share: F64 }
pub Ranked is fields.Fields

// Lists every group, the heaviest first.
pub fn rank(sample: Sample, by_group: [Weight]) -> List<Ranked> {
  whole = F64(sums.total(sample, by_group))
  order = List.filled_by(sample.groups.size, at => at).sorted_by(at => -by_group[at])
  order.map(at => Ranked {
    group: at,
    name: group_name(sample, at),
    responses: sample.groups[at].size,
    weight: weights.multiple(by_group[at]),
    share: 100.0 * F64(sample.groups[at].size * by_group[at]) / whole,
  })
}

fn group_name(sample: Sample, group: Size) -> Text {
  profile = sample.groups[group].profile
  List.filled_by(profile.size, t => sample.traits[t].name_at(profile[t])).join(" · ")
}

// The percent of all the weight that's held by the heaviest `count` responses.
pub fn share_of_heaviest(ranked: [Ranked], count: Int) -> F64 {
  var left = count, share = 0.0
  for group in ranked {
    taken = min(left, group.responses)
    share += group.share * F64(taken) / F64(group.responses)
    left -= taken
  }

  share
}
