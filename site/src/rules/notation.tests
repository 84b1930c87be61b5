test "larger amounts get fewer decimals" {
  spend = Outcome { column: 0, label: "Spend (average)", answer: none }
  notation = Notation.of(spend, [1.234, 12.34, 46583.7])
  expect [1.234, 12.34, 46583.7].map(it => notation.value_text(it)) == ["1.23", "12.3", "46,584"]
}

fn notation_of(values: List<F64?>) -> Notation {
  Notation.of(Outcome { column: 0, label: "Arsenic (average)", answer: none }, values)
}

test notation_of {
  [0.0, none]        => :plain
  [0.0999]           => :small(4)
  [0.09996]          => :small(3)
  [0.009996]         => :small(4)
  [-0.004, 0.004]    => :small(5)
  [0.05, none, 0.15] => :plain
  [1e-300]           => :small(12)
}

// Ten tenths add up to just under 1.
test "an error in adding floats doesn't change an average's decimals" {
  count = each(3, 10, 1000, 50_000)
  expect notation_of(List.filled(count, some(0.1))) == :plain
  expect notation_of(List.filled(count, some(0.01))) == :small(4)
}

test "a rare answer's share is written like any other percentage" {
  rare = Outcome { column: 0, label: "Well: yes", answer: "yes" }
  expect Notation.of(rare, [some(100.0)] + List.filled(1999, some(0.0))).value_text(0.05) == "0.1%"
}
