// The example's figures come from a separate program, which rakes one response at a time.
import test_tabs { css, open_tab, wait }
import ./pages { exported, open_on }
import ./rules/fixtures { even_shares, village_shares }

with test_tabs

test "the example in README.md runs as shown" {
  tab = open_on("Region,Safe water\nTown,yes\nTown,yes\nTown,no\nHills,no", even_shares)
  expect tab.texts(css(".estimate")) == ["50.0%"]
  tab.click("Play")
  expect tab.texts(css(".caption h2, .estimate")) == ["Settled after 1 step", "33.3%"]
  expect exported(tab).file.lines() == [
    "Region,Safe water,weight,effective_sample_size,converged",
    "Town,yes,0.666667,3.00,yes",
    "Town,yes,0.666667,3.00,yes",
    "Town,no,0.666667,3.00,yes",
    "Hills,no,2.000000,3.00,yes",
  ]
}

test "the page opens on the unweighted example" {
  tab = open_tab("/")
  expect tab.is_visible("Everyone counts once") and tab.is_disabled("Step back")
  expect tab.texts(css(".shares"))[..4]
    == ["42.9 / 30.0%", "30.0 / 27.0%", "20.8 / 25.0%", "6.3 / 18.0%"]
  expect tab.texts(css(".standing"))
    == ["12.9 points off", "19.6 points off", "5.6 points off", "7.0 points off"]
}

test "matching age knocks region off, and stepping back restores it" {
  tab = open_tab("/")
  tab.click("Match Region")
  tab.click("Match Age")
  expect tab.texts(css(".standing"))[..2] == ["knocked 4.3 off", "✓ on target"]
  expect tab.texts(css(".matched h3")) == ["Age"]
  expect tab.has_text(css(".caption"), "That knocked Region off again, by 4.3 points.")
  tab.click("Step back")
  expect tab.texts(css(".standing"))[..2] == ["✓ on target", "23.7 points off"]
}

test "convergence is claimed only at the step where every trait is on target" {
  tab = open_tab("/")
  for step in 0..=11 {
    tab.type("Step", "{step}")
    expect tab.texts(css(".verdict"))
      == [if step == 11 { "Converged" } else { "Not converged yet" }]
    expect (tab.count(css(".standing.off")) == 0) == (step == 11)
  }

  expect tab.is_visible("Step 11 of 11, round 3") and tab.is_disabled("No more steps")
}

test "playing runs to the end and stops, and can be paused, interrupted or replayed" {
  tab = open_tab("/")
  tab.click("Play")
  wait(2100ms)
  tab.click("Pause")
  wait(10s)
  expect tab.is_visible("Step 2 of 11, round 1")
  tab.click("Play")
  tab.click("Rewind")
  wait(10s)
  expect tab.is_visible("Step 0 of 11")
  tab.click("Play")
  wait(30s)
  expect tab.is_visible("Settled after 11 steps")
  tab.click("Replay")
  expect tab.is_visible("Step 0 of 11") and tab.is_visible("Pause")
}

test "the estimate and its cost follow the step" {
  tab = open_tab("/")
  expect tab.texts(css(".estimate, .margin, .shift")) == ["65.2%", "± 4.3", "Unweighted"]
  expect tab.texts(css(".headline dd b")) == ["480", "1.00", "×1.00"]
  tab.click("Match Region")
  expect tab.texts(css(".estimate, .shift")) == ["56.4%", "8.8 points below the unweighted 65.2%"]
  expect tab.texts(css(".headline dd b")) == ["378", "1.27", "×2.88"]
  tab.click("Skip to the end")
  expect tab.texts(css(".estimate, .margin")) == ["53.9%", "± 6.3"]
  expect tab.texts(css(".headline dd b")) == ["242", "1.99", "×10.14"]
  tab.type("What to estimate", "Safe water: no")
  expect tab.texts(css(".estimate, .shift")) == ["46.1%", "11.3 points above the unweighted 34.8%"]
}

// The axis runs from 45 at y = 178 to 70 at y = 8, so 65.21 is at 40.6 and 56.39 at 100.6.
test "the estimate's line is drawn as far as the step on show" {
  tab = open_tab("/")
  tab.click("Match Region")
  expect tab.texts(css(".headline .tick")) == ["45", "50", "55", "60", "65", "70"]
  expect tab.attribute(css(".so-far"), "points") == "36.0,40.6 57.5,100.6"
  expect (tab.attribute(css(".now"), "cy") else "").starts_with("100.5")

  // The band begins and ends at the unweighted estimate, plus and then minus its margin of 4.26.
  band = tab.attribute(css(".band"), "points") else ""
  expect band.starts_with("36.0,11.6 ") and band.ends_with(" 36.0,69.6")
}

test "when a step knocks two traits off, the caption names the one that was matched last" {
  tab = open_tab("/")
  tab.type("Step", "5")
  expect tab.count(css(".standing strong")) == 2
  expect tab.has_text(css(".caption"), "That knocked Sex off again, by 0.11 points.")
}

test "a step whose trait was already on target says that it hardly moved" {
  tab = open_on("Region,Age\nTown,Young\nTown,Old\nHills,Young\nHills,Old", village_shares)
  tab.click("Match Region")
  expect tab.texts(css(".caption h2, .caption p"))
    == ["Matched Region", "Its weights hardly had to move. Age is still 10.0 points off."]
}

test "the page fits a phone" {
  set_time_limit(2m)
  tab = open_tab("/")
  tab.resize(360, 740)
  expect not tab.overflows_horizontally(css("html"))
  tab.click("Cap at ×3")
  tab.click("Skip to the end")
  expect not tab.overflows_horizontally(css("html"))
}

test "clicking and typing at random never breaks the page" {
  set_time_limit(3m)
  tab = pages.open_village()
  tab.run_random_steps(60)
}
