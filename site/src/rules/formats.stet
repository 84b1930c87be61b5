// How the page writes shares, gaps, counts and weights.
import ./fit

pub fn share_text(percent: F64) -> Text { "{percent.to_fixed(1)}%" }

// Small gaps get more decimals, so that one that's over the tolerance doesn't look like zero.
pub fn points_text(gap: F64) -> Text {
  gap.abs().to_fixed(if gap.abs() < 0.995 { 2 } else { 1 })
}

pub fn count_text(count: F64) -> Text { count.round().to_int_clamped().with_commas() }

pub fn times_text(factor: F64) -> Text {
  if factor < 0.005 { "under ×0.01" } else { "×{factor.to_fixed(2)}" }
}

pub fn tolerance_text(tolerance: Int) -> Text {
  points = fit.percent(tolerance).without_exponent()
  if points == "1" { "1 point" } else { "{points} points" }
}

expect [0.004, 0.126, -0.999, 12.34].map(gap => points_text(gap)) == ["0.00", "0.13", "1.0", "12.3"]
expect [100, 5000, 10_000].map(it => tolerance_text(it)) == ["0.01 points", "0.5 points", "1 point"]
