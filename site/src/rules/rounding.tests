import ./exporting { Export }
import ./fixtures { even_shares, sample_of, town_and_hills }

fn run_of(town: Int, hills: Int, shares: Str = even_shares) -> Run {
  Run(sample_of(town_and_hills(town, hills), shares), none, 1000)
}

fn rounded(run: Run, typed: Str) -> List<Weight> { Export(run, typed).weights.judged() }

test "a total may have its thousands grouped" {
  expect rounded(run_of(3, 1), each("12000", "12,000", "12 000", " 12\u{202f}000 ")) == [2000, 6000]
}

test "with nothing typed, the weights stay in millionths" {
  expect rounded(run_of(3, 1), each("", " ", "\u{a0}")) == [666_667, 2_000_000]
}

test "a weight goes to the nearest whole number, and a half goes up" {
  expect rounded(run_of(3, 1), "10,000") == [1667, 5000]
  expect rounded(run_of(4, 1), "5,012") == [627, 2506]
  expect rounded(run_of(4, 1), "5,011") == [626, 2506]
}

// Two thirds exactly would give 1,666,666,667.
test "it's the six-decimal weight that's scaled" {
  expect rounded(run_of(3, 1), "10,000,000,000") == [1_666_667_500, 5_000_000_000]
}

test "a total runs from the number of responses to ten billion" {
  expect rounded(run_of(1, 1), "2") == [1, 1]
  expect rounded(run_of(4, 1), "10,000,000,000") == [1_250_000_000, 5_000_000_000]
  expect read_total(each("3", "0"), run_of(3, 1)) fails Refusal.too_few(4)
  expect read_total(
    each("10,000,000,001", "99999999999999999999999"),
    run_of(3, 1),
  ) fails Refusal.too_large
}

test "anything but a whole number is refused" {
  expect read_total(
    each("-12000", "12000.5", "12.000", "1,20", "many"),
    run_of(3, 1),
  ) fails Refusal.not_whole
}

test "the heaviest weight and the largest total don't overflow" {
  run = run_of(49_999, 1, "Region,Town,1\nRegion,Hills,99")
  expect rounded(run, "10,000,000,000") == [2000, 9_900_000_000]
}

// Each of the nine in town weighs 0.111111, which is just under half a person at a total of 45.
test "a total that would round a weight to 0 is refused, with the least that wouldn't" {
  run = run_of(9, 1, "Region,Town,10\nRegion,Hills,90")
  expect read_total(each("10", "45"), run) fails Refusal.loses_weight(46)
  expect rounded(run, "46") == [1, 41]
  expect Refusal.loses_weight(46).reason().contains("a total of at least 46.")
}

test "a refusal doesn't ask for a total that's too large" {
  run = run_of(49_999, 1, "Region,Town,0.0001\nRegion,Hills,99.9999")
  expect read_total("10,000,000,000", run) fails Refusal.loses_weight(25_000_000_000)
  expect Refusal.loses_weight(25_000_000_000).reason().contains("So would any total")
}
