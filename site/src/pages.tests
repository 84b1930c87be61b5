// Steps that several files' page tests share.
import test_tabs { BrowserTab, css, open_tab }
import ./rules/fixtures

pub fn paste_data(tab: BrowserTab, responses: Str, shares: Str) {
  tab.click("Paste your data")
  tab.paste("Responses", responses)
  tab.paste("Population shares", shares)
  tab.click("Use this data")
}

pub fn edit_data(tab: BrowserTab, responses: Str, shares: Str) {
  tab.click("Edit")
  tab.type("Responses", responses)
  tab.type("Population shares", shares)
  tab.click("Use this data")
}

pub fn open_on(responses: Str, shares: Str) -> BrowserTab {
  tab = open_tab("/")
  paste_data(tab, responses, shares)
  tab
}

pub data Export { note: Text, file: Text }

pub fn exported(tab: BrowserTab) -> Export {
  tab.click("Export")
  note = tab.texts(css(".export blockquote")).join("")
  tab.click("Download CSV")
  tab.click("Close")
  downloads = tab.downloads()
  Export { note, file: downloads[downloads.size - 1].body.utf8_lossy() }
}

// Opens the page on the ten villagers, whose weights can be worked out by hand.
pub fn open_village(shares: Str = fixtures.village_shares) -> BrowserTab {
  open_on(fixtures.village_responses, shares)
}
