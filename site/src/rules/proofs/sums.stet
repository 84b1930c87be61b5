// The code adds up a group at a time, and the claims a response at a time. This file
// shows that those agree, by summing the responses that are in the first `done` groups.
part of sums

spec fn all_so_far(group_of: [Size], weights: [Weight], done: Int) -> Int {
  require done <= weights.size

  group_of.sum(g => if g < done { weights[g] } else { 0 })
}

proof fn all_grows_by_group(group_of: [Size], weights: [Weight], next: Size) {
  require next < weights.size
  claim all_so_far(group_of, weights, next + 1)
    == all_so_far(group_of, weights, next) + group_of.count(g => g == next) * weights[next]
}

spec fn part_so_far(
  group_of: [Size],
  groups: [Group],
  weights: [Weight],
  t: Int,
  c: Int,
  done: Int,
) -> Int {
  require done <= weights.size == groups.size

  group_of.sum(g => if g < done and groups[g].profile.get(t) == c { weights[g] } else { 0 })
}

proof fn parts_grow_by_group(
  group_of: [Size],
  groups: [Group],
  weights: [Weight],
  t: Int,
  next: Size,
) {
  require next < weights.size == groups.size
  claim every c: Int {
    added = if groups[next].profile.get(t) == c {
      group_of.count(g => g == next) * weights[next]
    } else {
      0
    }

    part_so_far(group_of, groups, weights, t, c, next + 1)
      == part_so_far(group_of, groups, weights, t, c, next) + added
  }
}
