// The example's figures come from a separate program, which rakes one response at a time.
import test_tabs { css, open_tab, wait }

with test_tabs

test "the page opens on the unweighted example" {
  tab = open_tab("/")
  expect tab.is_visible("Everyone counts once") and tab.is_disabled("Step back")
  expect tab.texts(css(".shares"))[..4]
    == ["42.9 / 30.0%", "30.0 / 27.0%", "20.8 / 25.0%", "6.3 / 18.0%"]
  expect tab.texts(css(".standing"))
    == ["12.9 points off", "19.6 points off", "5.6 points off", "7.0 points off"]
}

test "matching age knocks region off, and stepping back restores it" {
  tab = open_tab("/")
  tab.click("Match Region")
  tab.click("Match Age")
  expect tab.texts(css(".standing"))[..2] == ["knocked 4.3 off", "✓ on target"]
  expect tab.texts(css(".matched h3")) == ["Age"]
  expect tab.has_text(css(".caption"), "That knocked Region off again, by 4.3 points.")
  tab.click("Step back")
  expect tab.texts(css(".standing"))[..2] == ["✓ on target", "23.7 points off"]
}

test "convergence is claimed only at the step where every trait is on target" {
  tab = open_tab("/")
  for step in 0..=11 {
    tab.type("Step", "{step}")
    expect tab.texts(css(".verdict"))
      == [if step == 11 { "Converged" } else { "Not converged yet" }]
    expect (tab.count(css(".standing.off")) == 0) == (step == 11)
  }

  expect tab.is_visible("Step 11 of 11, round 3") and tab.is_disabled("No more steps")
}

test "playing runs to the end and stops, and can be paused, interrupted or replayed" {
  tab = open_tab("/")
  tab.click("Play")
  wait(2100ms)
  tab.click("Pause")
  wait(10s)
  expect tab.is_visible("Step 2 of 11, round 1")
  tab.click("Play")
  tab.click("Rewind")
  wait(10s)
  expect tab.is_visible("Step 0 of 11")
  tab.click("Play")
  wait(30s)
  expect tab.is_visible("Settled after 11 steps")
  tab.click("Replay")
  expect tab.is_visible("Step 0 of 11") and tab.is_visible("Pause")
}
