// The largest survey and the longest run that the page takes, from pasting to exporting.
import random
import test_tabs { css }
import ./pages { open_on }

with test_tabs

// Six traits of four categories, so nearly all 4,096 combinations turn up. Each trait's first
// category has about 40% of the responses, and a target of 25%.
fn large_survey() -> (Text, Text) {
  var rng = random.new(1), responses = "T0,T1,T2,T3,T4,T5,Answer\n", shares = ""
  for _ in 0..50_000 {
    for _ in 0..6 { responses.add("c{rng.below(5) % 4},") }
    responses.add(if rng.chance(0.5) { "yes\n" } else { "no\n" })
  }

  for t in 0..6 {
    for c in 0..4 { shares.add("T{t},c{c},25\n") }
  }

  (responses, shares)
}

test "50,000 responses are raked, capped and exported" {
  set_time_limit(3m)
  (responses, shares) = large_survey()
  tab = open_on(responses, shares)
  tab.click("Skip to the end")
  expect tab.texts(css(".verdict")) == ["Converged"]
  tab.type("Another cap", "1.3")
  tab.click("Set the cap")
  tab.click("Skip to the end")
  expect tab.texts(css(".verdict")) == ["Did not converge"]
  tab.click("Export")
  tab.click("Download CSV")
  expect tab.downloads()[0].body.count(byte => byte == '\n') == 50_001

  // That cap drives some weights down to a millionth, which no total makes half a person.
  expect tab.has_text(css(".export blockquote"), "run from 0.000001 to")
  tab.paste("Population total", "10,000,000,000")
  expect tab.has_text(css(".export [role=alert]"), "So would any total")
  tab.click("Close")
  tab.click("No cap")
  tab.click("Export")
  tab.click("Download CSV")
  lines = tab.downloads()[1].body.utf8_lossy().lines()
  sum = lines[1..].sum(line => line.split(',').list()[7].to_int() else panic("a weight is whole"))
  expect lines.size == 50_001 and tab.texts(css(".totals dd"))[1] == sum.with_commas()
}

test "the longest run is shown and exported as not converged" {
  set_time_limit(3m)
  tab = open_on(
    "Region,Language\nNorth,Coast\nSouth,Hill" + "\nNorth,Hill\nSouth,Coast".repeat(999),
    "Region,North,50\nRegion,South,50\nLanguage,Hill,49.8\nLanguage,Coast,50.2",
  )
  tab.click("Within 0.01 points")
  tab.click("Skip to the end")
  expect tab.texts(css(".caption h2, .verdict, .position"))
    == ["Still improving after 300 rounds", "Did not converge", "Step 600 of 600, round 300"]
  tab.click("Export")
  tab.click("Download CSV")
  expect tab.downloads()[0].name == "weights-not-converged.csv"
}
