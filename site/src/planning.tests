import test_tabs { BrowserTab, css, open_tab }
import ./pages { edit_data, paste_data }
import ./rules/fixtures { even_shares }

with test_tabs

const six = "Region,Age\nTown,Young\nTown,Old\nHills,Mid\nHills,Old\nTown,Mid\nHills,Young"
const seven = "{six}\nTown,Young"
const shares = "{even_shares}\nAge,Young,40\nAge,Mid,35\nAge,Old,25"

fn open_merged_and_capped() -> BrowserTab {
  tab = open_tab("/")
  paste_data(tab, six, shares)
  tab.click("Age: Mid")
  tab.click("Age: Old")
  tab.click("Merge in Age")
  tab.click("Cap at ×3")
  tab
}

fn plans(tab: BrowserTab) -> List<Text> { tab.texts(css(".trials td.wrap")) }

fn expect_effective_size(tab: BrowserTab, size: Str) {
  tab.click("Export")
  expect tab.has_text(css(".export blockquote"), "effective sample size is {size},")
  tab.click("Close")
}

test "an edit keeps the merge and the cap, also through a reload, and forgets the other plans" {
  tab = open_merged_and_capped()
  tab.click("Skip to the end")
  edit_data(tab, seven, shares)
  if each(false, true) { tab.reload() }
  expect plans(tab) == ["Capped at ×3 · Merged Age: Mid + Old"]
  expect tab.is_visible("Your data · 7 responses") and tab.is_visible("Step 0 of 3")
  expect tab.has_text(css(".ending"), "Settled after 3 steps.")
  expect_effective_size(tab, "6.85")
}

test "pasting starts afresh, even with the tables that are in use" {
  tab = open_merged_and_capped()
  edit_data(tab, seven, shares)
  paste_data(tab, seven, shares)
  expect plans(tab) == ["Plain raking"]
  expect_effective_size(tab, "6.73")
}

test "a merge that an edit leaves with one member goes, and is named" {
  tab = open_merged_and_capped()
  edit_data(tab, seven, shares)
  expect tab.count(css(".notices")) == 0
  edit_data(tab, seven.replace("Mid", "Old"), "{even_shares}\nAge,Young,40\nAge,Old,60")
  expect tab.texts(css(".notices li"))
    == ["The merge of Mid and Old in Age has gone, since Mid is now in neither table."]
  expect plans(tab) == ["Capped at ×3"]
  expect_effective_size(tab, "6.85")
}
