// Reads numbers as people write them, with a decimal point or a decimal comma.
import unicode

pub table DecimalSign | decimal: Str | grouping: Str {
  point               | "."          | ","
  comma               | ","          | "."
}

// No survey has a larger number, and the squares of these can be added up safely.
const largest = 1e15

// Reads 12.5, 12,5, 12.5%, 12 500 or 1.200,50. Only a number such as 1,125 or 1.125 fits both
// signs and means two things, so that's all that `sign` decides.
pub fn read(cell: Str, sign: DecimalSign = :point) -> F64? {
  read_with(cell, sign) else read_with(cell, if sign == :point { :comma } else { :point })
}

// The decimal sign that most of these numbers have, among those that leave no doubt.
// A tie goes to the point.
pub fn decimal_sign_of(cells: [Text]) -> DecimalSign {
  with_point = cells.count(cell => read_with(cell, :point) is not none)
  with_comma = cells.count(cell => read_with(cell, :comma) is not none)
  if with_comma > with_point { :comma } else { :point }
}

// Reads 12500, 12,500 or 12 500, with no plus, minus or decimals. One too large to hold is read as
// the largest Size.
pub fn read_count(typed: Str) -> Size? {
  digits = try ungrouped(with_plain_spaces(unicode.trim(typed)), :point)
  digits.bytes.parse_size_clamped(10)
}

// Spreadsheets group digits with spaces that don't break.
fn with_plain_spaces(written: Str) -> Text {
  written.replace("\u{a0}", " ").replace("\u{202f}", " ")
}

fn read_with(cell: Str, sign: DecimalSign) -> F64? {
  if not cell.bytes.any(byte => byte.is_digit()) { return none }

  written = with_plain_spaces(cell.strip_suffix("%") else cell)
  (whole, fraction) = written.trim().cut_text(sign.decimal)
  digits = try ungrouped(whole, sign)
  number = try (if fraction is some(rest) { "{digits}.{rest}" } else { digits }).to_float()
  if number.abs() > largest { return none }
  number
}

// Takes out what groups the thousands, if it's in the right places.
fn ungrouped(whole: Str, sign: DecimalSign) -> Text? {
  between: Str = if whole.contains(sign.grouping) { sign.grouping } else { " " }
  if not whole.contains(between) { return whole }
  groups = (whole.strip_prefix("-") else whole.strip_prefix("+") else whole).split_text(between)
  if not are_thousands(groups.list()) { return none }
  whole.replace(between, "")
}

// In South Asia the middle groups have two digits, as in 1,25,000.
fn are_thousands(groups: [Str]) -> Bool {
  [first, .., last] = groups else return false
  middle = groups[1..groups.size - 1]
  groups.all(group => group.bytes.all(byte => byte.is_digit()))
    and 1 <= first.size <= 3
    and not first.starts_with("0")
    and (middle.all(group => group.size == 3) or middle.all(group => group.size == 2))
    and last.size == 3
}
