import test_tabs { css, open_tab, wait }
import ../pages { open_on, open_village, paste_data, plans }
import ../rules/fixtures { village_responses, village_shares }

with test_tabs

test "pasted data is raked, and lasts through a reload" {
  tab = open_village()
  tab.reload()
  expect tab.is_visible("Your data · 10 responses")
  tab.click("Match Region")
  tab.click("Match Age")
  expect tab.texts(css(".shares"))
    == ["44.0 / 50.0%", "56.0 / 50.0%", "60.0 / 60.0%", "40.0 / 40.0%"]
  expect tab.texts(css(".estimate")) == ["30.0%"]
  tab.type("What to estimate", "Minutes (average)")
  expect tab.texts(css(".estimate, .answered")) == ["37.5", "Among the 9 who answered"]
}

test "new data stops the playback and starts from equal weights" {
  tab = open_tab("/")
  tab.click("Play")
  paste_data(tab, village_responses, village_shares)
  wait(10s)
  expect tab.is_visible("Step 0 of 6")
}

test "mistakes are explained, and cancelling leaves the page as it was" {
  tab = open_tab("/")
  tab.click("Match Region")
  paste_data(tab, "Region,Age\nTown", "Region,Town,80")
  expect tab.texts(css(".field [role=alert]")) == [
    "Line 2 has 1 cell, but the headings have 2.",
    "The shares for Region add up to 80, and not to 100 or 1.",
  ]
  tab.type("Responses", "Area\nTown")
  tab.type("Population shares", "Region,Town,100")
  expect tab.count(css(".field [role=alert]")) == 0
  tab.click("Use this data")
  expect tab.is_visible("The responses have no column called “Region”.")
  tab.click("Cancel")
  expect tab.is_visible("Step 1 of 11, round 1")
  tab.click("Edit")
  tab.click("Use this data")
  expect tab.is_visible("Step 1 of 11, round 1")
}

test "head counts that are written with dots are refused, with a hint" {
  tab = open_on(fixtures.town_and_hills(1, 1), "Region,Town,45.000\nRegion,Hills,12.000")
  expect tab.texts(css(".field [role=alert]")) == [
    "The shares for Region add up to 57, and not to 100 or 1. If they're head counts, write them without dots.",
  ]
}

test "pasting starts from empty fields, and editing from the data in use" {
  tab = open_village()
  tab.click("Paste your data")
  expect tab.value("Responses") == "" and tab.value("Population shares") == ""
  tab.click("Use this data")
  expect tab.count(css(".field [role=alert]")) == 2
  tab.press("escape")
  tab.click("Edit")
  expect tab.value("Responses") == village_responses
  expect tab.value("Population shares") == village_shares
}

test "a file can be opened, unless it isn't text" {
  set_time_limit(2m)
  tab = open_tab("/")
  tab.click("Paste your data")
  tab.add_file("book.xlsx", "application/zip", [0x50, 0xff, 0xfe])
  tab.add_file("village.csv", "text/csv", village_responses.bytes)
  tab.drop_files("Responses", ["book.xlsx"])
  expect tab.has_text(css(".field [role=alert]"), "isn't UTF-8 text")
  tab.drop_files("Responses", ["village.csv"])
  expect tab.value("Responses") == village_responses
}

test "one trait, one response and nothing to estimate" {
  tab = open_on("Region\nTown", "Region,Town,100")
  expect tab.is_visible("Already on target") and tab.is_disabled("Replay")
  expect tab.count(css(".tile")) == 1 and tab.is_visible(css(".nothing"))
}

test "targets that can't agree are never called converged" {
  tab = open_tab("/")
  tab.click("Paste your data")
  tab.click("Targets that can't agree")
  tab.click("Use this data")
  tab.click("Skip to the end")
  expect tab.is_visible("Targets that can't agree · 100 responses")
  expect tab.texts(css(".verdict")) == ["Did not converge"]
  expect tab.texts(css(".standing")) == ["knocked 15.0 off", "✓ on target"]
}

test "data that the browser has no room for is still raked, with a warning" {
  tab = open_tab("/")
  tab.set_storage_full(true)
  paste_data(tab, village_responses, village_shares)
  expect tab.is_visible("Your data · 10 responses")
  expect tab.has_text(css(".alert"), "reloading the page will lose it")
}

// A browser keeps about 5 MB, so large data doesn't fit although its plan does.
test "a plan for data that couldn't be kept isn't applied to the data from before" {
  tab = open_village()
  tab.click("Cap at ×5")
  tab.set_storage_full(true)
  paste_data(tab, "Region\nTown\nHills", "Region,Town,40\nRegion,Hills,60")
  tab.set_storage_full(false)
  tab.click("Region: Town")
  tab.click("Region: Hills")
  tab.click("Merge in Region")
  tab.reload()
  expect tab.is_visible("Your data · 10 responses")
  expect plans(tab) == ["Capped at ×5"]
}

test "saved data that can't be read gives way to the example" {
  tab = open_tab("/")
  tab.store(:session, "source", `{"name":"x","responses":"","shares":""}`)
  tab.reload()
  expect tab.is_visible("An example water survey · 480 responses")
}
