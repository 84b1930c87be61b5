// How all the figures of one estimate are written.
import ./outcome { Outcome }

pub type Notation = percent | plain | small(decimals: Int)

const max_decimals = 12

// An average is small if the mean size of its `values` is above 0 and under 0.1. It then gets the
// decimals that give that mean three significant digits.
pub fn Notation.of(outcome: Outcome, values: [F64?]) -> Notation {
  if outcome.is_share() { return :percent }
  sizes = values.filter_map(value => value?.abs())
  if sizes.all(size => size == 0.0) { return :plain }
  mean = sizes.sum() / F64(sizes.size)

  // Rounding takes out what's only an error in adding floats.
  if mean.round_to(max_decimals) >= 0.1 { return :plain }
  var decimals = max_decimals
  while (mean * 10.0.powi(decimals)).round() >= 1000.0 { decimals -= 1 }
  :small(decimals)
}

// A small headline sets every tried plan's decimals. Otherwise a plan's `own` marks may make its
// average small, and it mustn't read as zero.
pub fn Notation.for_tried_plan(self, own: Notation) -> Notation {
  if self is :small(_) { self } else { own }
}

// Writes an estimate, or a difference between two, with as many decimals as its size deserves.
pub fn Notation.amount_text(self, amount: F64) -> Text {
  if self is :small(decimals) { return amount.to_fixed(decimals) }
  if amount.abs() >= 1000.0 { return amount.round().to_int_clamped().with_commas() }
  amount.to_fixed(if self == :percent or amount.abs() >= 10.0 { 1 } else { 2 })
}

pub fn Notation.value_text(self, value: F64) -> Text {
  if self == :percent { "{@amount_text(value)}%" } else { @amount_text(value) }
}
