// Turns a trait's pasted targets into the categories that a plan leaves it with.
import ./plan { Home, Plan }
import ./population { Target, everyone }
import ./silence { should_be_no_answer }
import ./study { Category, Column, Trait }

// One trait under a plan, and each response's category in it.
pub data Merged { scheme: Trait, codes: List<Size> }

// What merging has to do to a trait's categories, whatever the plan.
pub spec fn is_merged(scheme: Trait, column: Column, plan: Plan) -> Bool {
  scheme.name == column.name
    and has_each_once(scheme, column, plan)
    and every category in scheme.categories {
      adds_up(category, column.targets) and follows(category, column, plan)
    }
}

// Each target is a member of exactly one category, unless it's no answer, and then it's in none.
pub spec fn has_each_once(scheme: Trait, column: Column, plan: Plan) -> Bool {
  every target in column.targets {
    any code in 0..=scheme.categories.size {
      is_placed(code, scheme, target.category)
        and (code == scheme.categories.size) == should_be_no_answer(column, plan, target.category)
    }
  }
}

// A category is made of pasted targets, and has the sum of their shares.
pub spec fn adds_up(category: Category, targets: [Target]) -> Bool {
  own = targets.filter(target => category.members.has(target.category))
  own.size > 0
    and category.members == own.map(target => target.category)
    and category.target == min(own.sum(target => target.share), everyone)
}

// Nothing is merged unless the plan says so, and all that it joins is merged, if its merges
// are disjoint.
pub spec fn follows(category: Category, column: Column, plan: Plan) -> Bool {
  every member in category.members {
    every target in column.targets {
      is_planned = plan.joins(column.name, member, target.category)
      if category.members.has(target.category) {
        is_planned
      } else {
        not (is_planned and plan.has_disjoint_merges())
      }
    }
  }
}

// A response is in the category that has its answer as a member, and in no other. If none has, it
// comes after them all.
pub spec fn is_placed(code: Int, scheme: Trait, answer: Text) -> Bool {
  0 <= code <= scheme.categories.size
    and every c, category in scheme.categories { category.members.has(answer) == (c == code) }
}

// A merged category takes the place of its first member.
pub fn merge(column: Column, plan: Plan) -> Merged {
  proved require every code in column.codes { code < column.targets.size }
  claim is_merged(result.scheme, column, plan)
  claim result.codes.size == column.codes.size
  claim every response, code in column.codes {
    is_placed(result.codes[response], result.scheme, column.targets[code].category)
  }

  var homes = column.targets.group_by(target => plan.home(column.name, target.category))
  homes.retain(
    (home, _) => not (home is :alone(answer)
      and silence.is_taken_as_no_answer(column, plan, answer))
  )
  categories = List.filled_by(homes.size, c => join(homes.value_at(c)))
  prove every c, category in categories {
    is_home_of(category, homes.key_at(c), column, plan)
      and adds_up(category, column.targets)
      and follows(category, column, plan)
  } by {
    joined_by_home(category, homes.key_at(c), column, plan)
  }

  scheme = Trait { name: column.name, categories }
  places = column.targets.map(target => {
    Size(homes.position(plan.home(column.name, target.category)) else scheme.no_answer())
  })

  prove every at, target in column.targets { is_placed(places[at], scheme, target.category) }
  prove every at, target in column.targets {
    (places[at] == scheme.no_answer()) == should_be_no_answer(column, plan, target.category)
  }

  Merged { scheme, codes: column.codes.map(code => places[code]) }
}

fn join(targets: [Target]) -> Category {
  Category {
    members: targets.map(target => target.category),
    // Targets were rounded one by one, so all of them together may be a few millionths over.
    target: min(targets.sum(target => Int(target.share)), everyone),
  }
}

spec fn is_home_of(category: Category, home: Home, column: Column, plan: Plan) -> Bool {
  every target in column.targets {
    category.members.has(target.category) == (plan.home(column.name, target.category) == home)
  }
}

// Joining the targets that have one home gives a category that keeps the rules above.
proof fn joined_by_home(category: Category, home: Home, column: Column, plan: Plan) {
  spec own = column.targets.filter(target => plan.home(column.name, target.category) == home)

  require own.size > 0
  require category.members == own.map(target => target.category)
  require category.target == min(own.sum(target => target.share), everyone)

  claim is_home_of(category, home, column, plan)
  claim adds_up(category, column.targets)
  claim follows(category, column, plan)
}
