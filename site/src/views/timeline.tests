import test_tabs { css, open_tab }

with test_tabs

test "the timeline has each trait's worst miss at each step, and marks the one that was matched" {
  tab = open_tab("/")
  expect tab.count(css(".step")) == 12 and tab.count(css(".step .matched")) == 11
  expect tab.texts(css(".step .miss"))[..12] == [
    "12.9", "19.6", "5.6", "7.0",
    "", "23.7", "9.5", "7.2",
    "4.3", "", "4.5", "7.0",
  ]

  // Region's first miss is 12.917 points, and log10(1 + 20 × 12.917) is 80% of 3.
  expect tab.attribute(css(".cursor + .step .miss:first-child .bar"), "style") == "height: 80%;"
}

test "clicking a step goes to it" {
  set_time_limit(2m)
  tab = open_tab("/")
  tab.click(css(".step:nth-of-type(7)"))
  expect tab.is_visible("Step 6 of 11, round 2") and tab.count(css(".step.ahead")) == 5
}
