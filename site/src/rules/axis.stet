// A chart's axis, which begins and ends on round numbers.

// There are at least two ticks, in rising order.
pub data Axis { ticks: List<F64> }

pub fn Axis.covering(low: F64, high: F64) -> Axis {
  // Values that are all the same still need some room around them.
  slack = if high - low > max(high.abs(), 1.0) * 1e-6 { 0.0 } else { max(high.abs() * 0.01, 1.0) }
  (bottom, top) = (low - slack, high + slack)
  rough = (top - bottom) / 5.0
  power = 10.0.pow(rough.log10().floor())
  gap = power * ([1.0, 2.0, 5.0].first_where(multiple => multiple * power >= rough) else 10.0)
  first = (bottom / gap).floor()
  count = ((top / gap).ceil() - first).to_int_clamped(1, 10) + 1
  Axis { ticks: List.filled_by(count, at => ((first + F64(at)) * gap).round_to(9)) }
}

// How far along the axis a value is, from 0 to 1.
pub fn Axis.place(self, value: F64) -> F64 {
  (value - @ticks[0]) / (@ticks[@ticks.size - 1] - @ticks[0])
}

expect Axis.covering(47.6, 69.5).ticks == [45.0, 50.0, 55.0, 60.0, 65.0, 70.0]
expect Axis.covering(-0.25, 0.1).ticks == [-0.3, -0.2, -0.1, 0.0, 0.1]
expect Axis.covering(0.0, 0.0).place(0.0) == 0.5

test "an axis covers its values" (low: i32, span: u16) {
  (bottom, top) = (F64(low) / 100.0, (F64(low) + F64(span)) / 100.0)
  axis = Axis.covering(bottom, top)
  expect -1e-6 <= axis.place(bottom) <= axis.place(top) <= 1.0 + 1e-6
}
