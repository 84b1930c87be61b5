// The population total, from its field in Export to the file.
import test_tabs { BrowserTab, css, open_tab }
import ./pages { edit_data, exported, open_on, paste_data, plans }
import ./rules/fixtures { even_shares, town_and_hills }

with test_tabs

fn open_with(town: Int, hills: Int, total: Str) -> BrowserTab {
  tab = open_on(town_and_hills(town, hills), even_shares)
  set_total(tab, total)
  tab
}

fn set_total(tab: BrowserTab, total: Str) {
  tab.click("Export")
  tab.type("Population total", total)
  tab.click("Close")
}

fn total_of(tab: BrowserTab) -> Text {
  tab.click("Export")
  total = tab.value("Population total")
  tab.click("Close")
  total
}

// The file's different rows.
fn rows(tab: BrowserTab) -> List<Text> {
  Set.of(exported(tab).file.lines()[1..].map(line => Text(line))).keys()
}

test "a total changes the export and nothing else, and clearing it brings back the old one" {
  tab = open_on(town_and_hills(3, 1), even_shares)
  tab.click("Skip to the end")
  before = exported(tab)
  screen = tab.screen()
  expect rows(tab) == ["Town,0.666667,3.00,yes", "Hills,2.000000,3.00,yes"]
  set_total(tab, each("12000", "12,000", "12 000"))
  expect rows(tab) == ["Town,2000,3.00,yes", "Hills,6000,3.00,yes"]
  expect exported(tab).note.contains("They add up to 12,000,")
  expect tab.screen() == screen
  expect tab.texts(css(".headline dd b"))[2] == "×2.00" and plans(tab).size == 1
  set_total(tab, "")
  expect exported(tab) == before
}

test "the dialog and the copied note give the total and the sum" {
  tab = open_with(3, 1, "10000")
  tab.click("Export")
  expect tab.texts(css(".export dd")) == ["4", "3", "10,000", "10,001"]
  expect tab.count(css(".export .danger")) == 0
  tab.click("Copy the note")
  note = tab.copied() else ""
  expect tab.texts(css(".export blockquote")) == [note] and not note.contains("average 1")
  expect note.contains("total of 10,000 and rounded")
  expect note.contains("add up to 10,001, and run from 1,667 to 5,000.")
}

// Three weights of 1 and one of 2 are as good as 3.57 responses, where unrounded it's 3.
test "the dialog says so if rounding takes the weights off target, and gives their own size" {
  tab = open_with(3, 1, "4")
  tab.click("Export")
  expect tab.texts(css(".export dd")) == ["4", "4", "4", "5"]
  expect tab.has_text(css(".export .alert"), "Once they're rounded, these weights miss")
  tab.click("Download CSV")
  expect tab.downloads()[0].name == "weights-not-converged.csv"
}

test "a refused total has its reason, and nothing leaves until it's mended or cleared" {
  tab = open_with(3, 1, "")
  tab.click("Export")
  for (typed, reason) in [
    ("3", "fewer than the 4 responses"),
    ("0", "fewer than the 4 responses"),
    ("-12000", "whole number"),
    ("12000.5", "whole number"),
    ("12.000", "whole number"),
    ("1,20", "whole number"),
    ("many", "whole number"),
    ("10,000,000,001", "at most 10,000,000,000"),
  ] {
    tab.type("Population total", typed)
    expect tab.has_text(css(".export [role=alert]"), reason)
    expect tab.is_disabled("Download CSV") and tab.is_disabled("Copy the note")
    expect tab.count(css(".export blockquote, .export dd")) == 0
    tab.type("Population total", if typed.size % 2 == 0 { "" } else { "12,000" })
    expect tab.count(css(".export [role=alert]")) == 0 and tab.count(css(".export blockquote")) == 1
    expect tab.is_enabled("Download CSV") and tab.is_enabled("Copy the note")
  }
}

test "a total that would drop a response is refused" {
  tab = open_on(town_and_hills(9, 1), "Region,Town,10\nRegion,Hills,90")
  tab.click("Export")
  tab.type("Population total", "45")
  expect tab.has_text(css(".export [role=alert]"), "at least 46")
    and tab.is_disabled("Download CSV")
}

test "the total lasts through a reload and an edit, and pasting clears it" {
  tab = open_with(3, 1, "12,000")
  tab.reload()
  edit_data(tab, town_and_hills(4, 1), even_shares)
  expect total_of(tab) == "12,000"
  expect rows(tab) == ["Town,1500,3.20,yes", "Hills,6000,3.20,yes"]
  paste_data(tab, town_and_hills(4, 1), even_shares)
  if each(false, true) { tab.reload() }
  expect total_of(tab) == ""
  expect rows(tab) == ["Town,0.625000,3.20,yes", "Hills,2.500000,3.20,yes"]
}

test "the total lasts through a change of plan" {
  tab = open_with(3, 1, "14")
  tab.type("Another cap", "1.5")
  tab.click("Set the cap")
  expect rows(tab) == ["Town,3,3.77,no", "Hills,5,3.77,no"]
  tab.click("Export")
  expect tab.has_text(css(".export .alert"), "did not converge, so before rounding they missed")
}

test "a total that an edit makes too small is still shown, and is refused" {
  tab = open_with(1, 1, "2")
  expect rows(tab) == ["Town,1,2.00,yes", "Hills,1,2.00,yes"]
  edit_data(tab, town_and_hills(2, 1), even_shares)
  tab.click("Export")
  expect tab.value("Population total") == "2" and tab.is_disabled("Download CSV")
  expect tab.has_text(css(".export [role=alert]"), "fewer than the 3 responses")
}

test "data that can't be saved has its own total, and a reload goes back to the one from before" {
  tab = open_with(3, 1, "12,000")
  is_edit = each(false, true)
  tab.set_storage_full(true)
  if is_edit {
    edit_data(tab, town_and_hills(4, 1), even_shares)
  } else {
    paste_data(tab, town_and_hills(4, 1), even_shares)
  }

  tab.set_storage_full(false)
  expect total_of(tab) == if is_edit { "12,000" } else { "" }
  set_total(tab, "500")
  expect total_of(tab) == "500"
  is_saved_at_last = each(false, true)
  if is_saved_at_last { edit_data(tab, town_and_hills(5, 1), even_shares) }
  tab.reload()
  expect total_of(tab) == if is_saved_at_last { "500" } else { "12,000" }
}

test "a total that can't be saved is still used, with a warning" {
  tab = open_with(3, 1, "")
  tab.set_storage_full(true)
  set_total(tab, "12,000")
  expect rows(tab) == ["Town,2000,3.00,yes", "Hills,6000,3.00,yes"]
  expect tab.has_text(css(".alert"), "reloading the page will lose it")
}

test "on a phone, the dialog opens with the field in view, and the largest total fits" {
  set_time_limit(2m)
  tab = open_with(3, 1, "10,000,000,000")
  tab.resize(360, 740)
  tab.click("Export")
  expect tab.is_focused("Download CSV") and tab.bounding_box("Population total").y > 40.0
  expect not tab.overflows_horizontally(css(".export, .export dd"))
}

// The dialog's warnings, and its note.
fn told(tab: BrowserTab) -> (List<Text>, Text) {
  tab.click("Export")
  (tab.texts(css(".export .alert")), tab.texts(css(".export blockquote"))[0])
}

fn expect_named_miss(tab: BrowserTab, miss: Str) {
  (warnings, note) = told(tab)
  expect warnings == [
    "Once they're rounded, these weights miss at least one target, so the file is marked as not converged. At worst, {miss}. Clearing the total gives the unrounded weights.",
  ]
  expect note.contains("so these weights are marked as not converged. At worst, {miss}. Weights")
}

// The women miss by 0.153 points, and so do the men.
test "if rounding misses a target, the dialog and the note say which misses most, and by how much" {
  (total, miss) = each(
    ("12,000", "Sex “Women” misses by 0.16 points"),
    ("5,000", "Age “60+” misses by 0.48 points"),
  )
  tab = open_tab("/")
  set_total(tab, total)
  expect_named_miss(tab, miss)
}

test "if rounding misses no target, none is named" {
  tab = open_tab("/")
  set_total(tab, "250,000")
  (warnings, note) = told(tab)
  expect warnings == [] and note.contains("Raking converged") and not note.contains("misses")
}

// The town has 7 of the 16 people.
test "a miss of whole hundredths isn't rounded up, and the file stays marked as not converged" {
  tab = open_with(7, 3, "20")
  expect rows(tab) == ["Town,1,7.53,no", "Hills,3,7.53,no"]
  expect tab.downloads()[0].name == "weights-not-converged.csv"
  expect_named_miss(tab, "Region “Town” misses by 6.25 points")
}
