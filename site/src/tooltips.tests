// Reaching a tooltip, and what becomes of an open one while the page changes under it.
import test_tabs { BrowserTab, css, open_tab, role, wait }
import ./pages { edit_data, open_grid, open_saved }
import ./rules/fixtures { village_responses, village_shares }

with test_tabs

test "whatever has a tooltip can take the focus" {
  tab = open_tab("/")
  expect tab.count(css("[data-tip]")) > 16
  expect tab.count(css("[data-tip]:not(button):not([tabindex])")) == 0
}

test "the keyboard reaches every tile's tooltip, and the mosaic is one stop for Tab" {
  set_time_limit(2m)
  tab = open_grid(2, 3)
  tab.press_in("Rows", "tab")
  for at in 0..6 {
    expect tab.is_focused(css(`.tile[aria-label^="` + "{at / 3}, {at % 3}:\"]"))
    wait(1s)
    expect tab.has_text(role(:tooltip), "{at / 3}, {at % 3}: 1 response")
    tab.press("down")
  }

  tab.press("left")
  expect tab.is_focused(css(`.tile[aria-label^="1, 1:"]`))
  tab.press("tab")
  expect tab.count(css(".tile:focus")) == 0
}

test "a tile's tooltip doesn't keep an earlier step's figures during Play" {
  set_time_limit(2m)
  tab = open_tab("/")
  tab.click("Play")
  if each(false, true) { tab.press_in("Rows", "tab") } else { tab.hover(css("#tile-0")) }
  wait(1s)
  expect tab.texts(role(:tooltip))
    == ["Town, 18–24: 9 responses, ×0.70 on average, 1.3% of all the weight"]
  wait(20s)
  expect tab.is_visible("Settled after 11 steps")
  expect tab.texts(role(:tooltip))
    .all(tip => tip == "Town, 18–24: 9 responses, ×2.05 on average, 3.8% of all the weight")
}

type Change = play | scrub(u8) | cap | merge | split_by_age | edit_shares
type Changes = List<Change> where it.size <= 4

fn make(tab: BrowserTab, change: Change) {
  match change {
    :play => if tab.is_visible("Play") { tab.click("Play") }
    :scrub(step) => tab.type("Step", "{step % 2}")
    :cap => tab.click("Cap at ×3")
    :merge => if tab.is_visible("Age: Old") {
      for label in ["Age: Old", "Age: Young", "Merge in Age"] { tab.click(label) }
    }
    :split_by_age => tab.type("Columns", "Age")
    :edit_shares => edit_data(tab, village_responses, village_shares.replace("50", "1000"))
  }
}

// In a browser with layout, another tile may slide under the pointer and get its own tooltip.
fn expect_no_stale_tooltip(tab: BrowserTab) {
  for tip in tab.texts(role(:tooltip)) {
    if tip.contains("on average") {
      expect tip == tab.attribute(css(".tile[aria-describedby]"), "aria-label")
    }
  }
}

// The tile is reached afresh before each change, and after the last one.
test "whatever changes the mosaic, a tile's tooltip gives the figures on show, or closes" (
  changes: Changes,
  is_by_keyboard: Bool,
) {
  set_time_limit(3m)
  tab = open_saved(village_responses, village_shares)
  for change in changes + [Change.play] {
    if is_by_keyboard {
      tab.press_in("Rows", "tab")
    } else {
      tab.hover(css("h1"))
      tab.hover(css("#tile-0"))
    }

    wait(400ms)
    expect tab.count(role(:tooltip)) == 1 or tab.is_visible("Pause")
    make(tab, change)
    for _ in 0..3 {
      wait(if tab.is_visible("Pause") { 700ms } else { 100ms })
      expect_no_stale_tooltip(tab)
    }
  }
}

test "a tooltip whose words still hold stays open during Play" {
  set_time_limit(2m)
  tab = open_tab("/")
  tab.click("Play")
  tab.hover(css(".margin"))
  wait(20s)
  expect tab.is_visible("Settled after 11 steps")
  expect tab.has_text(role(:tooltip), "A rough 95% margin of error.")
}
