import test_tabs { open_tab }
import ../pages { open_village, paste_data, tried }
import ../rules/fixtures { village_responses, village_shares }

with test_tabs

test "each plan is listed once with what came of it, and can be gone back to" {
  tab = open_tab("/")
  tab.click("Cap at ×4")
  tab.click("No cap")
  tab.click("Cap at ×4")
  expect tried(tab).map(it => it.cells()) == [
    ["Plain raking", "Converged", "53.9%", "242", "×10.14", "Go back to this"],
    ["Capped at ×4", "Converged", "54.6%", "261", "×4.00", "In use"],
  ]
  tab.type("What to estimate", "Safe water: no")
  tab.click("Go back to Plain raking")
  expect tried(tab)[0].cells() == ["Plain raking", "Converged", "46.1%", "242", "×10.14", "In use"]
  expect tab.is_visible("Step 0 of 11")
}

// With the ages merged, the town's weights are 0.625 and the hills' 2.5. One townsperson gave no
// minutes, so the average is (0.625 × 80 + 2.5 × 100) / 9.375.
test "a plan is described by all that it changes" {
  tab = open_village()
  tab.type("What to estimate", "Minutes (average)")
  tab.click("Age: Old")
  tab.click("Age: Young")
  tab.click("Merge in Age")
  expect tried(tab)[1].cells()[..5]
    == ["Merged Age: Young + Old", "Converged", "32.0", "6", "×2.50"]
  tab.click("Within 1 point")
  tab.type("Another cap", "2")
  tab.click("Set the cap")
  expect tried(tab)[3].cells()[..2]
    == ["Capped at ×2 · Merged Age: Young + Old · Within 1 point", "Did not converge"]
}

test "new data forgets the plans that were tried on the old" {
  tab = open_tab("/")
  tab.click("Cap at ×4")
  paste_data(tab, village_responses, village_shares)
  expect tried(tab).map(it => it.cells())
    == [["Plain raking", "Converged", "33.8%", "5", "×3.64", "In use"]]
}
