// A sample that's ready to rake. Responses with the same combination of categories form a group,
// and weights belong to groups, so two such responses can never be weighted differently.
import ./study { Category, Coding, Profile, Trait }

pub data Group { profile: Profile, size: Size }

pub type Sample {
  pub readonly traits: List<Trait>,
  pub readonly profiles: List<Profile>,
  pub readonly groups: List<Group>,
  pub readonly group_of: List<Size>,
}
  claim is_grouping(@profiles, @groups, @group_of)
  // Raking never starts on a category that has nobody in it, or that would need weights of zero.
  claim every t, scheme in @traits {
    every c, category in scheme.categories { is_rakeable(@profiles, t, c, category) }
  }

// Every response is in the one group that has its combination, and each group knows its size.
spec fn is_grouping(profiles: [Profile], groups: [Group], group_of: [Size]) -> Bool {
  group_of.size == profiles.size
    and every response, g in group_of {
      g < groups.size and groups[g].profile == profiles[response]
    }
    and every a in 0..groups.size {
      every b in 0..a { groups[a].profile != groups[b].profile }
    }
    and every g, group in groups { group.size == group_of.count(other => other == g) }
}

spec fn is_rakeable(profiles: [Profile], t: Int, c: Int, category: Category) -> Bool {
  category.target > 0 and profiles.count(profile => profile.get(t) == c) > 0
}

// A category that has no respondents, or has some but no share of the population.
pub data Obstacle { trait_name: Text, category: Category, respondents: Size }
pub data Stopped { obstacles: List<Obstacle> }

pub fn Sample.new(take coding: Coding) -> Sample fails Stopped {
  claim succeeds == every t, scheme in coding.traits {
    every c, category in scheme.categories { is_rakeable(coding.profiles, t, c, category) }
  }

  claim if succeeds {
    result.traits == coding.traits and result.profiles == coding.profiles
  }

  // Every target category that has no respondents is named.
  claim if fails Stopped(stopped) {
    every t, scheme in coding.traits {
      every c, category in scheme.categories {
        if coding.profiles.count(profile => profile.get(t) == c) == 0 {
          stopped.obstacles.has(Obstacle { trait_name: scheme.name, category, respondents: 0 })
        }
      }
    }
  }

  // So is every category that has no share, and nothing that could have been raked.
  claim if fails Stopped(stopped) {
    every t, scheme in coding.traits {
      every c, category in scheme.categories {
        respondents = coding.profiles.count(profile => profile.get(t) == c)
        if category.target == 0 {
          stopped.obstacles.has(Obstacle { trait_name: scheme.name, category, respondents })
        }
      }
    }
  }

  claim if fails Stopped(stopped) {
    every obstacle in stopped.obstacles {
      any t, scheme in coding.traits {
        any c, category in scheme.categories {
          obstacle.trait_name == scheme.name
            and obstacle.category == category
            and not is_rakeable(coding.profiles, t, c, category)
        }
      }
    }
  }

  obstacles = find_obstacles(coding)
  if not obstacles.is_empty() { fail Stopped { obstacles } }
  (groups, group_of) = gather(coding.profiles)
  Sample { traits: coding.traits, profiles: coding.profiles, groups, group_of }
}

fn find_obstacles(coding: Coding) -> List<Obstacle> {
  var obstacles = List<Obstacle>()
  for t, scheme in coding.traits {
    counts = count_respondents(coding.profiles, t, scheme.categories.size)
    for c, category in scheme.categories {
      if counts[c] == 0 or category.target == 0 {
        obstacles.push(Obstacle { trait_name: scheme.name, category, respondents: counts[c] })
      }
    }
  }

  obstacles
}

fn count_respondents(profiles: [Profile], t: Size, categories: Size) -> List<Size> {
  claim result.size == categories
  claim every c, count in result { count == profiles.count(profile => profile.get(t) == c) }

  var counts: List<Size> = List.filled(categories, 0)
  for profile in profiles {
    if profile[t] != categories { counts[profile[t]] += 1 }
  }

  counts
}

// Returns the groups, and the group of each response.
fn gather(profiles: [Profile]) -> (List<Group>, List<Size>) {
  claim is_grouping(profiles, result.0, result.1)

  var groups = List<Group>(), group_of = List<Size>(), places = Map<Profile, Size>()
  for at, profile in profiles {
    invariant is_grouping(profiles[..at], groups, group_of)
    invariant every g, group in groups { places.get(group.profile) == g }
    invariant every known, g in places { g < groups.size and groups[g].profile == known }

    place = places.get_or_insert(profile, groups.size)
    if place == groups.size { groups.push(Group { profile, size: 0 }) }
    groups[place].size += 1
    group_of.push(place)
  }

  (groups, group_of)
}

pub fn Sample.size(self) -> Size { @profiles.size }

// The number of respondents in each of a trait's categories.
pub fn Sample.respondents(self, t: Size) -> List<Size> {
  claim @has_counts(t, result)

  count_respondents(@profiles, t, @traits[t].categories.size)
}

// How many gave no answer to a trait.
pub fn Sample.unanswered(self, t: Size) -> Size {
  @profiles.count(profile => profile[t] == @traits[t].no_answer())
}

// Names each category that was made by merging, as in "Age: 18–24 + 25–39".
pub fn Sample.merged_categories(self) -> List<Text> {
  @traits.flat_map(scheme => {
    scheme.categories.filter(it => it.members.size > 1).map(it => "{scheme.name}: {it.name()}")
  })
}

pub spec fn Sample.has_counts(self, t: Int, counts: [Size]) -> Bool {
  0 <= t < @traits.size
    and counts.size == @traits[t].categories.size
    and every c, count in counts { count == @profiles.count(profile => profile.get(t) == c) }
}
