import ./fixtures { village }

// The village's groups are 6 old and 2 young people in town, and 1 old and 1 young in the hills.
fn matches_region(town: Weight, hills: Weight, cap: Cap?) -> Bool {
  is_matched(village(), [town, town, hills, hills], 0, cap, village().respondents(0))
}

test matches_region {
  625_000, 2_500_000, none   => true
  1_000_000, 1_000_000, none => false  // It never moved.
  625_010, 2_499_960, none   => false  // The hills are short by more than rounding.
  1_250_000, 5_000_000, none => false  // The shares are right, but the average is two.
  750_000, 2_000_000, 20     => true   // The cap holds the hills back.
  750_000, 2_000_000, 21     => false  // This one doesn't.
  625_000, 2_000_000, 20     => false  // The town didn't take up the rest.
}
