// Files with each kind of line ending, and quotes that run over several of their lines.
import test_tabs { BrowserTab, css, open_tab }
import ./pages { exported, open_on }
import ./rules/fixtures { even_shares }

with test_tabs

// A browser changes the line endings of what's pasted, but not of a file.
fn open_file(contents: Str) -> BrowserTab {
  tab = open_tab("/")
  tab.click("Paste your data")
  tab.add_file("survey.csv", "text/csv", contents.bytes)
  tab.drop_files("Responses", ["survey.csv"])
  tab.paste("Population shares", even_shares)
  tab.click("Use this data")
  tab
}

fn ended(lines: [Str], ending: Str) -> Text { lines.map(line => "{line}{ending}").join("") }

fn expect_refusal_at_line_3(tab: BrowserTab) {
  expect tab.has_text(css(".field [role=alert]"), "Line 3 opens a quote")
  expect tab.texts(css(".masthead .hint")) == ["An example water survey · 480 responses"]
}

test "ditto marks in a table of one column are refused" {
  responses = each("Region\nTown\n\"\nHills\n\"\nHills", "Region\nTown\n\"\n\"\nHills")
  expect_refusal_at_line_3(open_on(responses, even_shares))
}

test "a quoted response on one line is a response like any other" {
  expect exported(open_on("Region\n\"Town\"\nTown\nHills", even_shares)).file.lines()[1..]
    == ["Town,0.750000,2.67,yes", "Town,0.750000,2.67,yes", "Hills,1.500000,2.67,yes"]
}

test "ditto marks in a file are refused, however its lines end" {
  set_time_limit(2m)
  lines = ["Region,Water", "Town,yes", `Town,"`, "Hills,no", `Town,"`, "Hills,no"]
  expect_refusal_at_line_3(open_file(ended(lines, each("\n", "\r\n", "\r"))))
}

test "a remark of two lines is one response, and is exported with the line break that it had" {
  set_time_limit(2m)
  ending = each("\n", "\r\n", "\r")
  tab = open_file(ended(["Region,Note", `Town,"dry`, `since May"`, "Hills,ok"], ending))
  expect tab.is_visible("Your data · 2 responses")
  expect tab.has_text(css(".notices"), "1 cell runs over several lines, from line 2.")
  expect exported(tab).file.contains("\"dry{ending}since May\",")
}

test "a file may mix its line endings" {
  set_time_limit(2m)
  tab = open_file("Region,Age\rTown,Old\r\nTown,Old\nHills,Old\r\r\n")
  expect tab.is_visible("Your data · 3 responses")
  expect exported(tab).file.lines()[1..]
    == ["Town,Old,0.750000,2.67,yes", "Town,Old,0.750000,2.67,yes", "Hills,Old,1.500000,2.67,yes"]
}

test "a CR CR LF ends just one line, so a refusal has the right number" {
  set_time_limit(2m)
  tab = open_file(ended(["Region,Age", "Town,Old", "Hills"], "\r\r\n"))
  expect tab.texts(css(".field [role=alert]")) == ["Line 3 has 1 cell, but the headings have 2."]
}
