// The evaluator's choices about how to rake. The same plan and data always give the same weights.
import json { Json }
import ./pasted

// The most that a response may count, in tenths of the average weight. No cap can be below the
// average itself.
pub type Cap = Int where 10 <= it <= 1000

// Reads a multiple of the average, such as 4.5, with at most one decimal.
pub fn read_cap(typed: Str) -> Cap? {
  tenths = (try pasted.read_number(typed)) * 10.0
  if not tenths.is_near(tenths.round(), 1e-6) { return none }
  Cap.of(try tenths.round().to_int())
}

pub fn cap_text(cap: Cap) -> Text {
  if cap % 10 == 0 { "×{cap / 10}" } else { "×{cap / 10}.{cap % 10}" }
}

// How far a weighted share may be from its target, in millionths. 1,000 is a tenth of a point.
pub type Tolerance = Int where 100 <= it <= 10_000

// Joins whichever categories of a trait hold any of these members.
pub data Merge { trait_name: Text, members: List<Text> }

pub data Plan {
  order: List<Text> = [],
  merges: List<Merge> = [],
  cap: Cap? = none,
  tolerance: Tolerance = 1000,
}

pub Merge is Json
pub Plan is Json

// Traits that the order leaves out come last.
pub fn Plan.turn_of(self, trait_name: Text) -> Int { @order.find(trait_name) else @order.size }

// Whether the plan puts two pasted categories together.
pub spec fn Plan.joins(self, trait_name: Text, a: Text, b: Text) -> Bool {
  a == b or any merge in @merges {
    merge.trait_name == trait_name and merge.members.has(a) and merge.members.has(b)
  }
}

// No category is in two merges.
pub spec fn Plan.is_tidy(self) -> Bool {
  every a in @merges {
    every b in @merges {
      a == b
        or a.trait_name != b.trait_name
        or every member in a.members { not b.members.has(member) }
    }
  }
}

// Categories with the same home are raked as one.
pub type Home = in_merge(Size) | alone(Text)

pub fn Plan.home(self, trait_name: Text, category: Text) -> Home {
  match @merges.find_where(it => it.trait_name == trait_name and it.members.has(category)) {
    some(at) => :in_merge(at)
    none => :alone(category)
  }
}

pub proof fn shares_home(plan: Plan, trait_name: Text, a: Text, b: Text) {
  about plan.joins(trait_name, a, b)
  claim if plan.home(trait_name, a) == plan.home(trait_name, b) { plan.joins(trait_name, a, b) }
  claim if plan.is_tidy() and plan.joins(trait_name, a, b) {
    plan.home(trait_name, a) == plan.home(trait_name, b)
  }
}

// A merge that takes in earlier ones replaces them, so no category is ever in two.
pub fn Plan.merge(edit self, trait_name: Str, members: [Text]) {
  var joined: List<Text> = members
  for earlier in @merges {
    if earlier.touches(trait_name, members) { joined.extend(earlier.members) }
  }

  @split(trait_name, members)
  @merges.push(Merge { trait_name, members: Set.of(joined).keys().sorted() })
  @merges.sort_by(merge => (merge.trait_name[..], merge.members[..]))
}

pub fn Plan.split(edit self, trait_name: Str, members: [Text]) {
  @merges.retain(merge => not merge.touches(trait_name, members))
}

fn Merge.touches(self, trait_name: Str, members: [Text]) -> Bool {
  @trait_name == trait_name and @members.any(member => members.has(member))
}

expect ["1", " 4,5 ", "100"].map(typed => read_cap(typed)) == [10, 45, 1000]
expect ["", "0.9", "-3", "4.55", "101", "five"].all(typed => read_cap(typed) is none)

test "merging into a merged category makes one merge, and splitting undoes all of it" {
  var plan = Plan {}
  plan.merge("Age", ["c", "b"])
  plan.merge("Region", ["a", "b"])
  plan.merge("Age", ["a", "b"])
  expect plan.merges.map(merge => merge.members.join("")) == ["abc", "ab"]
  plan.split("Age", ["c"])
  expect plan.merges == [Merge { trait_name: "Region", members: ["a", "b"] }]
}
