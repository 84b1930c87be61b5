import ./fixtures { Style }

expect read("12.5") == 12.5
expect read("12,5 %") == 12.5
expect read("0,125") == 0.125
expect read("12,500") == 12500.0
expect read("-1,234,567.5") == -1234567.5
expect ["", "many", "1,2,3", "NaN", "1e300"].all(cell => read(cell) is none)

expect read("12,500", sign: :comma) == 12.5 and read("12.500", sign: :comma) == 12500.0
expect ["2.5", "1.5e3", ".5"].map(cell => read(cell, sign: :comma)) == [2.5, 1500.0, 0.5]

// Several ticked answers, a date and a slip of the hand aren't numbers.
expect ["1 2 3", "1, 200", "1.2.2027", "1,234.5,6", "1.200 500"].all(cell => read(cell) is none)

expect decimal_sign_of(["1,125", "2,5", "3"]) == :comma
  and decimal_sign_of(["1,125", "2.5", "dry"]) == :point

expect decimal_sign_of(["1,125", "3", "dry"]) == :point

test "a count is read in any style but one that groups with dots" (count: u32, style: Style) {
  read_back = read_count(" {style.write(Int(count) * 1000)}\u{a0}")
  expect read_back == if style == :german and count >= 1000 { none } else { some(Size(count)) }
}

expect ["", "+12", "-12,000", "12.0", "1e4", "12%", "12,", ",120", "1,200 000", "12  000"].all(
  typed => read_count(typed) is none
)
