// People who didn't answer, from pasting to exporting.
import test_tabs { css }
import ./pages { exported, open_on }
import ./rules/fixtures { ageless_responses, even_shares, village_shares }

with test_tabs

test "shares are of those who answered, and the page and the note count the others" {
  tab = open_on(fixtures.unplaced_responses, even_shares)
  expect tab.texts(css(".shares, .unanswered"))
    == ["75.0 / 50.0%", "25.0 / 50.0%", "2 gave no answer to Region"]
  tab.click("Match Region")
  expect tab.texts(css(".caption h2, .shares, .estimate"))
    == ["Settled after 1 step", "50.0 / 50.0%", "50.0 / 50.0%", "38.9%"]
  made = exported(tab)
  expect made.note.contains(
    " 2 gave no answer to Region, so its targets apply to those who answered."
  )
  expect made.file.lines()[3..] == [
    "Town,no,0.666667,4.91,yes", "Hills,no,2.000000,4.91,yes", ",yes,1.000000,4.91,yes",
    "n/a,no,1.000000,4.91,yes",
  ]
}

test "no answer comes last in the mosaic, is a group, and can't be merged" {
  set_time_limit(2m)
  tab = open_on(ageless_responses("NA"), village_shares)
  expect tab.texts(css(".unanswered")) == ["3 gave no answer to Age"]
  expect tab.texts(css(".row-names span")) == ["Young", "Old", "No answer"]
  expect tab.count(css(".tile.no-answer")) == 2 and tab.has_text(css(".legend"), "No answer")
  expect tab.texts(css(".groups td.wrap")).size == 6
  expect tab.texts(css(".groups td")).join("|").contains("Town · No answer|2|×0.72")
  expect tab.count(css(".merger input")) == 4
  tab.type("Columns", "Age")
  expect tab.texts(css(".column-names span")) == ["Young", "Old", "No answer"]
  expect ["45%", "75%"].all(edge => tab.count(css(".target-edge[style*='{edge}']")) == 1)
}

test "one blank among many isn't thin, though one answer is" {
  tab = open_on("Region,Well\n,yes\nHills,no" + "\nTown,no".repeat(40), even_shares)
  expect tab.count(css(".thin")) == 1 and tab.has_text(css(".thin"), "Hills")
}

test "if everyone answered, nothing is said of those who didn't" {
  tab = pages.open_village()
  expect tab.count(css(".unanswered, .no-answer")) == 0
  expect not exported(tab).note.contains("answer")
}

// Four are young and eight count as old, so their weights are 60% of 12 / 4 and 40% of 12 / 8.
test "a plan that was saved with its blanks merged rakes as it did" {
  tab = open_on(ageless_responses(""), "Age,Young,60\nAge,Old,40")
  saved =
    `{"order":[],"merges":[{"trait_name":"Age","members":["(blank)","Old"]}],"tolerance":1000}`
  tab.store(:session, "plan", saved, is_heard: false)
  tab.reload()
  expect tab.texts(css(".targets .name, .unanswered")) == ["Young", "Old + (blank)"]
  expect tab.texts(css(".groups b")) == ["×1.80", "×0.60"]
  tab.click("Split Age: Old + (blank)")
  expect tab.texts(css(".targets .name, .unanswered"))
    == ["Young", "Old", "3 gave no answer to Age"]
}
