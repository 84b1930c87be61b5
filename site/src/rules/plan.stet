// The evaluator's choices about how to rake. The same plan and data always give the same weights.
import json { Json }
import ./pasted

// The most that a response may count, in tenths of the average weight. No cap can be below the
// average itself.
pub type Cap = Int where 10 <= it <= 1000

// Reads a multiple of the average, such as 4.5, with at most one decimal.
pub fn read_cap(typed: Str) -> Cap? {
  tenths = (try pasted.read_number(typed)) * 10.0
  if not tenths.is_near(tenths.round(), 1e-6) { return none }
  Cap.of(try tenths.round().to_int())
}

pub fn cap_text(cap: Cap) -> Text {
  if cap % 10 == 0 { "×{cap / 10}" } else { "×{cap / 10}.{cap % 10}" }
}

// How far a weighted share may be from its target, in millionths. 1,000 is a tenth of a point.
pub type Tolerance = Int where 100 <= it <= 10_000

// Joins whichever categories of a trait hold any of these members.
pub data Merge { trait_name: Text, members: List<Text> }

pub data Plan {
  order: List<Text> = [],
  merges: List<Merge> = [],
  cap: Cap? = none,
  tolerance: Tolerance = 1000,
}

pub Merge is Json
pub Plan is Json

// A merge that takes in earlier ones replaces them, so no category is ever in two.
pub fn Plan.merge(edit self, trait_name: Str, members: [Text]) {
  var joined: List<Text> = members
  for earlier in @merges {
    if earlier.touches(trait_name, members) { joined.extend(earlier.members) }
  }

  @split(trait_name, members)
  @merges.push(Merge { trait_name, members: Set.of(joined).keys().sorted() })
  @merges.sort_by(merge => (merge.trait_name[..], merge.members[..]))
}

pub fn Plan.split(edit self, trait_name: Str, members: [Text]) {
  @merges.retain(merge => not merge.touches(trait_name, members))
}

fn Merge.touches(self, trait_name: Str, members: [Text]) -> Bool {
  @trait_name == trait_name and @members.any(member => members.has(member))
}

expect ["1", " 4,5 ", "100"].map(typed => read_cap(typed)) == [10, 45, 1000]
expect ["", "0.9", "-3", "4.55", "101", "five"].all(typed => read_cap(typed) is none)

test "merging into a merged category makes one merge, and splitting undoes all of it" {
  var plan = Plan {}
  plan.merge("Age", ["c", "b"])
  plan.merge("Region", ["a", "b"])
  plan.merge("Age", ["a", "b"])
  expect plan.merges.map(merge => merge.members.join("")) == ["abc", "ab"]
  plan.split("Age", ["c"])
  expect plan.merges == [Merge { trait_name: "Region", members: ["a", "b"] }]
}
