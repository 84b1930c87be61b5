// Steps that several files' page tests share.
import test_tabs { BrowserTab, open_tab }
import ./rules/fixtures

pub fn paste_data(tab: BrowserTab, responses: Str, shares: Str) {
  tab.click("Paste your data")
  tab.paste("Responses", responses)
  tab.paste("Population shares", shares)
  tab.click("Use this data")
}

pub fn edit_data(tab: BrowserTab, responses: Str, shares: Str) {
  tab.click("Edit")
  tab.type("Responses", responses)
  tab.type("Population shares", shares)
  tab.click("Use this data")
}

// Opens the page on the ten villagers, whose weights can be worked out by hand.
pub fn open_village(shares: Str = fixtures.village_shares) -> BrowserTab {
  tab = open_tab("/")
  paste_data(tab, fixtures.village_responses, shares)
  tab
}
