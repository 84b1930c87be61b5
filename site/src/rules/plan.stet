// The evaluator's choices about how to rake. The same plan and data always give the same weights.
import json { Json }
import unicode
import ./numbers

// The most that a response may count, in tenths of the average weight. No cap can be below the
// average itself.
pub type Cap = Int where 10 <= it <= 1000

// Reads a multiple of the average, such as 4.5, with at most one decimal.
pub fn read_cap(typed: Str) -> Cap? {
  tenths = (try numbers.read(typed)) * 10.0
  if not tenths.is_near(tenths.round(), 1e-6) { return none }
  Cap.of(try tenths.round().to_int())
}

pub fn cap_text(cap: Cap) -> Text {
  if cap % 10 == 0 { "×{cap / 10}" } else { "×{cap / 10}.{cap % 10}" }
}

// How far a weighted share may be from its target, in millionths. 1,000 is a tenth of a point.
pub type Tolerance = Int where 100 <= it <= 10_000

// Joins whichever categories of a trait hold any of these members.
pub data Merge { trait_name: Text, members: List<Text> }

// An answer that's taken as no answer, in one column of the responses.
pub data Marked { column: Text, answer: Text }

pub fn Marked.label(self) -> Text { "{@column}: {@answer}" }

pub fn Marked.is_in(self, column: Str) -> Bool {
  unicode.name_key(@column) == unicode.name_key(column)
}

pub fn Marked.matches(self, column: Str, cell: Str) -> Bool {
  @is_in(column) and unicode.name_key(@answer) == unicode.name_key(cell)
}

pub data Plan {
  order: List<Text> = [],
  merges: List<Merge> = [],
  cap: Cap? = none,
  tolerance: Tolerance = 1000,
  marks: List<Marked> = [],
}

pub Merge is Json
pub Marked is Json
pub Plan is Json

// Traits that the order leaves out come last.
pub fn Plan.turn_of(self, trait_name: Text) -> Int { @order.find(trait_name) else @order.size }

// Whether the plan puts two pasted categories together.
pub spec fn Plan.joins(self, trait_name: Text, a: Text, b: Text) -> Bool {
  a == b or any merge in @merges {
    merge.trait_name == trait_name and merge.members.has(a) and merge.members.has(b)
  }
}

pub fn Plan.has_merged(self, trait_name: Text, category: Text) -> Bool {
  @merges.any(it => it.trait_name == trait_name and it.members.has(category))
}

// No category is in two merges.
pub spec fn Plan.has_disjoint_merges(self) -> Bool {
  every a in @merges {
    every b in @merges {
      a == b
        or a.trait_name != b.trait_name
        or every member in a.members { not b.members.has(member) }
    }
  }
}

// Categories with the same home are raked as one.
pub type Home = in_merge(Size) | alone(Text)

pub fn Plan.home(self, trait_name: Text, category: Text) -> Home {
  match @merges.find_where(it => it.trait_name == trait_name and it.members.has(category)) {
    some(at) => :in_merge(at)
    none => :alone(category)
  }
}

pub proof fn shares_home(plan: Plan, trait_name: Text, a: Text, b: Text) {
  about plan.joins(trait_name, a, b)
  claim if plan.home(trait_name, a) == plan.home(trait_name, b) { plan.joins(trait_name, a, b) }
  claim if plan.has_disjoint_merges() and plan.joins(trait_name, a, b) {
    plan.home(trait_name, a) == plan.home(trait_name, b)
  }
}

// A merge that takes in earlier ones replaces them, so no category is ever in two.
pub fn Plan.merge(edit self, trait_name: Str, members: [Text]) {
  claim if (old self).has_disjoint_merges() { @has_disjoint_merges() }
  claim every a in members {
    every b in members { @joins(trait_name, a, b) }
  }

  // No earlier merge comes apart, and nothing else in the plan changes.
  claim every earlier in old @merges {
    every a in earlier.members {
      every b in earlier.members { @joins(earlier.trait_name, a, b) }
    }
  }

  claim identical(self, Plan { ..old self, merges: @merges })

  replaced = @merges.filter(earlier => earlier.touches(trait_name, members))
  joined = Set.of(members + replaced.flat_map(earlier => earlier.members)).keys().sorted()
  prove every earlier in replaced {
    every member in earlier.members { joined.has(member) }
  }

  prove every member in joined {
    members.has(member) or any earlier in replaced { earlier.members.has(member) }
  }

  @split(trait_name, members)
  @merges.push(Merge { trait_name, members: joined })
  prove if (old self).has_disjoint_merges() { @has_disjoint_merges() }
  @merges.sort_by(merge => (merge.trait_name[..], merge.members[..]))
}

pub fn Plan.split(edit self, trait_name: Str, members: [Text]) {
  claim if (old self).has_disjoint_merges() { @has_disjoint_merges() }

  // A merge goes just if it has one of these members.
  claim every merge: Merge {
    @merges.has(merge)
      == ((old @merges).has(merge)
        and (merge.trait_name != trait_name
          or every member in members { not merge.members.has(member) }))
  }

  claim identical(self, Plan { ..old self, merges: @merges })

  @merges.retain(merge => not merge.touches(trait_name, members))
}

// Marks are kept sorted, so that the order they were made in doesn't make a different plan.
pub fn Plan.mark(edit self, marked: Marked) {
  claim every other: Marked {
    @marks.has(other) == (other == marked or (old @marks).has(other))
  }

  claim identical(self, Plan { ..old self, marks: @marks })

  if not @marks.has(marked) { @marks.push(marked) }
  @marks.sort_by(it => (it.column[..], it.answer[..]))
}

fn Merge.touches(self, trait_name: Str, members: [Text]) -> Bool {
  @trait_name == trait_name and @members.any(member => members.has(member))
}

expect ["1", " 4,5 ", "100"].map(typed => read_cap(typed)) == [10, 45, 1000]
expect ["", "0.9", "-3", "4.55", "101", "five"].all(typed => read_cap(typed) is none)

test "merging into a merged category makes one merge, and splitting undoes all of it" {
  var plan = Plan {}
  plan.merge("Age", ["c", "b"])
  plan.merge("Region", ["a", "b"])
  plan.merge("Age", ["a", "b"])
  expect plan.merges.map(merge => merge.members.join("")) == ["abc", "ab"]
  plan.split("Age", ["c"])
  expect plan.merges == [Merge { trait_name: "Region", members: ["a", "b"] }]
}

type Place = Int where 0 <= it <= 4
type Change = merge(is_age: Bool, Place, Place) | split(is_age: Bool, Place)

// The model gives each category of the two traits a label, and merged ones have the same label.
test "any run of merges and splits joins just the categories that a plain model does" (
  changes: List<Change>,
) {
  var plan = Plan {}, labels = [[0, 1, 2, 3, 4]; 2]
  for change in changes {
    match change {
      :merge(is_age, a, b) => {
        plan.merge(if is_age { "1" } else { "0" }, ["{a}", "{b}"])
        edit own = labels[if is_age { 1 } else { 0 }]
        (kept, lost) = (copy own[a], copy own[b])
        for edit label in own {
          if label == lost { label = kept }
        }
      }
      :split(is_age, a) => {
        plan.split(if is_age { "1" } else { "0" }, ["{a}"])
        edit own = labels[if is_age { 1 } else { 0 }]
        lost = copy own[a]
        for c in 0..5 {
          if own[c] == lost { own[c] = c }
        }
      }
    }

    for t, own in labels {
      for a in 0..5 {
        for b in 0..a {
          expect (plan.home("{t}", "{a}") == plan.home("{t}", "{b}")) == (own[a] == own[b])
        }
      }
    }
  }
}
