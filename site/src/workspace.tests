import json
import random
import test_tabs { BrowserTab, css, open_tab }
import ./pages { paste_data }
import ./rules/examples
import ./rules/fixtures { even_shares }

with test_tabs

// Which data is on show, and under which plan.
fn showing(tab: BrowserTab) -> List<Text> {
  tab.texts(css(".masthead .hint, [aria-label=Cap] [aria-pressed=true]"))
}

// Every survey has its own size, and every cap is used once, so no pair can come about by chance.
test "a reload brings back the last data that could be kept, with its own last plan" {
  set_time_limit(2m)
  var rng = random.new(each(0..4))
  tab = open_tab("/")
  var kept = showing(tab), is_kept = true
  for turn in 1..=20 {
    match rng.below(3) {
      0 => {
        is_kept = rng.chance(0.5)
        tab.set_storage_full(not is_kept)
        paste_data(tab, "Region" + "\nTown".repeat(turn), "Region,Town,100")
        tab.set_storage_full(false)
        expect showing(tab)[1] == "No cap"
      }
      1 => {
        tab.type("Another cap", "{turn}")
        tab.click("Set the cap")
        expect showing(tab)[1] == "×{turn}"
      }
      else => {
        tab.reload()
        expect showing(tab) == kept
        is_kept = true
      }
    }

    if is_kept { kept = showing(tab) }
  }
}

test "the example doesn't inherit the plan of saved data that can't be read" {
  tab = pages.open_village()
  tab.click("Cap at ×5")
  tab.store(:session, "source", "\{}", is_heard: false)
  tab.reload()
  expect showing(tab) == ["An example water survey · 480 responses", "No cap"]
  tab.click("Cap at ×4")
  expect showing(tab)[1] == "×4"
}

// An earlier version of the page accepted these responses, and may have saved them.
test "saved data that's now refused doesn't go without a word" {
  tab = open_tab("/")
  expect tab.count(css(".lost")) == 0
  texts = examples.named("Region\nTown\n\"\n\"\nHills", even_shares)
  tab.store(:session, "source", json.encode(texts), is_heard: false)
  tab.reload()
  expect tab.has_text(css(".lost"), "can't be read any more, so this is the example")
  paste_data(tab, "Region\nTown\nHills", even_shares)
  expect tab.count(css(".lost")) == 0
}
