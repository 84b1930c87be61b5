// Takes each of `rake`'s claims from the pasted columns to the coded traits.
part of attempt

spec fn has_empty(coding: Coding, trait_name: Text, member: Text) -> Bool {
  any t, scheme in coding.traits {
    any c, category in scheme.categories {
      scheme.name == trait_name
        and category.members.has(member)
        and coding.profiles.count(profile => profile.get(t) == c) == 0
    }
  }
}

proof fn empty_targets_stay_empty(coding: Coding, column: Column, plan: Plan) {
  require any t in 0..coding.traits.size { is_trait_of(coding, t, column, plan) }
  claim every target in column.targets {
    if is_empty(column, plan, target.category) { has_empty(coding, column.name, target.category) }
  }

  prove every t in 0..coding.traits.size {
    every target in column.targets {
      if is_trait_of(coding, t, column, plan) and is_empty(column, plan, target.category) {
        has_empty(coding, column.name, target.category)
      }
    }
  } by {
    stays_empty(coding, t, column, plan, target.category)
  }
}

proof fn stays_empty(coding: Coding, t: Int, column: Column, plan: Plan, member: Text) {
  require is_trait_of(coding, t, column, plan), is_empty(column, plan, member)
  require any target in column.targets { target.category == member }
  claim has_empty(coding, column.name, member)

  prove every c, category in coding.traits[t].categories {
    if category.members.has(member) { coding.profiles.count(profile => profile.get(t) == c) == 0 }
  }
}

proof fn alike_rows_have_one_profile(study: Study, plan: Plan, coding: Coding, a: Int, b: Int) {
  require 0 <= b < a < study.survey.rows.size == coding.profiles.size
  require plan.has_disjoint_merges(), answered_alike(study, plan, a, b)
  require every profile in coding.profiles { profile.size == coding.traits.size }
  require every t in 0..coding.traits.size {
    any column in study.columns { is_trait_of(coding, t, column, plan) }
  }

  claim coding.profiles[a] == coding.profiles[b]

  prove every t in 0..coding.traits.size {
    every column in study.columns {
      if is_trait_of(coding, t, column, plan) { coding.profiles[a][t] == coding.profiles[b][t] }
    }
  } by {
    alike_answers_have_one_code(
      coding.traits[t],
      column,
      plan,
      column.codes[a],
      column.codes[b],
      coding.profiles[a][t],
      coding.profiles[b][t],
    )
  }
}

proof fn alike_answers_have_one_code(
  scheme: Trait,
  column: Column,
  plan: Plan,
  a: Size,
  b: Size,
  code_a: Int,
  code_b: Int,
) {
  require a < column.targets.size, b < column.targets.size, is_merged(scheme, column, plan)

  spec first = column.targets[a].category
  spec second = column.targets[b].category

  require is_placed(code_a, scheme, first), is_placed(code_b, scheme, second)
  require plan.has_disjoint_merges(), count_as_one(column, plan, first, second)

  claim code_a == code_b
}

spec fn can_be_raked(coding: Coding, t: Int) -> Bool {
  require 0 <= t < coding.traits.size

  every c, category in coding.traits[t].categories {
    category.target > 0 and coding.profiles.count(profile => profile.get(t) == c) > 0
  }
}

proof fn covered_traits_can_be_raked(study: Study, plan: Plan, coding: Coding) {
  require every column in study.columns { is_covered(column, plan) }
  require every t in 0..coding.traits.size {
    any column in study.columns { is_trait_of(coding, t, column, plan) }
  }

  claim every t in 0..coding.traits.size { can_be_raked(coding, t) }

  prove every t in 0..coding.traits.size {
    every column in study.columns {
      if is_trait_of(coding, t, column, plan) { can_be_raked(coding, t) }
    }
  } by {
    covered_trait_can_be_raked(coding, t, column, plan)
  }
}

proof fn covered_trait_can_be_raked(coding: Coding, t: Int, column: Column, plan: Plan) {
  require is_trait_of(coding, t, column, plan), is_covered(column, plan)
  claim can_be_raked(coding, t)
}
