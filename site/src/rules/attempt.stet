// Rakes a study by a plan. The claims here carry the rules from the pasted rows to the run.
import ./merging { is_merged, is_placed }
import ./plan { Plan }
import ./raking { Run }
import ./sample { Obstacle, Sample, Stopped }
import ./silence { should_be_no_answer }
import ./study { Coding, Column, Study, Trait, is_trait_of }

part proofs/attempt

pub type Attempt = raked(Run) | stopped(List<Obstacle>)

pub fn rake(study: Study, plan: Plan) -> Attempt {
  // The run is of this data under this plan, with a response for each pasted row.
  claim if result is :raked(run) {
    run.sample.traits == study.code(plan).traits
      and run.sample.profiles == study.code(plan).profiles
      and run.sample.group_of.size == study.survey.rows.size
      and run.cap == plan.cap
      and run.tolerance == plan.tolerance
  }

  // Rows with the same answers, or answers that were merged, are in one group and so share a
  // weight. A trait's kinds of no answer count as one.
  claim if result is :raked(run) and plan.has_disjoint_merges() {
    every a in 0..study.survey.rows.size {
      every b in 0..a {
        if answered_alike(study, plan, a, b) { run.sample.group_of[a] == run.sample.group_of[b] }
      }
    }
  }

  // A target that nobody is in, even by a merge, stops the process and is named.
  claim every column in study.columns {
    every target in column.targets {
      if is_empty(column, plan, target.category) {
        result is :stopped(obstacles) and names_as_empty(obstacles, column.name, target.category)
      }
    }
  }

  // Raking goes ahead if every category has a share and someone in it, whoever gave no answer.
  claim if every column in study.columns { is_covered(column, plan) } { result is :raked(_) }

  coding = study.code(plan)
  prove every column in study.columns {
    every target in column.targets {
      if is_empty(column, plan, target.category) { has_empty(coding, column.name, target.category) }
    }
  } by {
    empty_targets_stay_empty(coding, column, plan)
  }

  prove every a in 0..study.survey.rows.size {
    every b in 0..a {
      if plan.has_disjoint_merges() and answered_alike(study, plan, a, b) {
        coding.profiles[a] == coding.profiles[b]
      }
    }
  } by {
    alike_rows_have_one_profile(study, plan, coding, a, b)
  }

  prove if every column in study.columns { is_covered(column, plan) } {
    every t in 0..coding.traits.size { can_be_raked(coding, t) }
  } by {
    covered_traits_can_be_raked(study, plan, coding)
  }

  ready = Sample(coding) catch Stopped(stopped) { return :stopped(stopped.obstacles) }
  :raked(Run(ready, plan.cap, plan.tolerance))
}

spec fn answered_alike(study: Study, plan: Plan, a: Int, b: Int) -> Bool {
  require 0 <= a < study.survey.rows.size, 0 <= b < study.survey.rows.size

  every column in study.columns {
    first = column.targets[column.codes[a]].category
    second = column.targets[column.codes[b]].category
    count_as_one(column, plan, first, second)
  }
}

spec fn count_as_one(column: Column, plan: Plan, first: Text, second: Text) -> Bool {
  plan.joins(column.name, first, second)
    or (should_be_no_answer(column, plan, first) and should_be_no_answer(column, plan, second))
}

spec fn is_empty(column: Column, plan: Plan, category: Text) -> Bool {
  not should_be_no_answer(column, plan, category) and every c, target in column.targets {
    not (column.codes.has(c) and plan.joins(column.name, category, target.category))
  }
}

spec fn names_as_empty(obstacles: [Obstacle], trait_name: Text, category: Text) -> Bool {
  any obstacle in obstacles {
    obstacle.trait_name == trait_name
      and obstacle.category.members.has(category)
      and obstacle.respondents == 0
  }
}

spec fn is_covered(column: Column, plan: Plan) -> Bool {
  every c, target in column.targets {
    should_be_no_answer(column, plan, target.category) or (target.share > 0 and column.codes.has(c))
  }
}
