import test_tabs { css, open_tab }
import ../pages { open_village }

with test_tabs

test "a target with no respondents stops the process by name, until it's merged" {
  tab = open_tab("/")
  tab.click("Paste your data")
  tab.click("Islands that nobody visited")
  tab.click("Use this data")
  expect tab.texts(css(".stop h3, .reason"))
    == ["Region: Islands", "has no respondents, and a target of 3.0%."]
  expect tab.count(css(".tile, .estimate, .verdict")) == 0
  expect tab.is_disabled("Merge Region: Islands")
  tab.type("Merge Region: Islands with", "Remote villages")
  tab.click("Merge Region: Islands")
  tab.reload()
  expect tab.texts(css(".targets .name"))[3] == "Remote villages + Islands"
  tab.click("Skip to the end")
  expect tab.texts(css(".verdict, .estimate")) == ["Converged", "53.9%"]
}

test "a misspelled target is named from both sides, and one merge mends it" {
  tab = open_village("Region,Town,50\nRegion,Hils,50")
  expect tab.texts(css(".stop h3")) == ["Region: Hils", "Region: Hills"]
  expect tab.texts(css(".reason"))[1] == "has 2 respondents, but no share of the population."
  tab.type("Merge Region: Hills with", "Hils")
  tab.click("Merge Region: Hills")
  expect tab.texts(css(".shares")) == ["80.0 / 50.0%", "20.0 / 50.0%"]
}

test "merging two empty categories isn't enough, and can be undone" {
  tab = open_village("Region,Town,40\nRegion,Hills,40\nRegion,Isles,15\nRegion,Reef,5")
  tab.type("Merge Region: Reef with", "Isles")
  tab.click("Merge Region: Reef")
  expect tab.texts(css(".stop h3, .reason"))
    == ["Region: Isles + Reef", "has no respondents, and a target of 20.0%."]
  tab.click("Undo all merges")
  expect tab.texts(css(".stop h3")) == ["Region: Isles", "Region: Reef"]
}
