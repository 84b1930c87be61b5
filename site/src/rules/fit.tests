import ./fixtures { village }

test "matching age knocks region off its target" {
  fits = of_run(Run(village(), none, 1000))
  expect fits[0].map(fit => fit.gap()) == [30.0, 30.0]
  expect fits[1].map(fit => fit.is_within()) == [true, false]
  expect fits[2].map(fit => fit.is_within()) == [false, true]
  expect fits[2][0].categories[1]
    == CategoryFit { name: "Hills", respondents: 2, share: 56.0, target: 50.0, is_within: false }
}

test "equal weights lose nothing, and unequal ones do" {
  expect effective_size(village(), [5, 5, 5, 5]).is_near(10.0, 1e-9)

  // The weights add up to 10, and their squares to 6 × 0.16 + 2 + 2.56 + 16.
  expect effective_size(village(), [400_000, 1_000_000, 1_600_000, 4_000_000])
    .is_near(100.0 / 21.52, 1e-9)
}
