import csv
import test_tabs { css }
import ../pages { open_on, open_village }

with test_tabs

test "the export has the final weights, even from the first step" {
  tab = open_village()
  tab.click("Export")
  expect tab.texts(css(".export dd")) == ["10", "5"] and tab.count(css(".export .alert")) == 0
  tab.click("Download CSV")
  file = tab.downloads()[0]
  expect file.name == "weights.csv"
  expect file.body.ends_with("Hills,Young,no,60,3.642857,5.25,yes\r\n")
  tab.click("Copy the note")
  expect (tab.copied() else "").contains("Kish's effective sample size is 5.25")
}

test "weights that didn't converge come with a warning" {
  tab = open_village()
  tab.type("Another cap", "2")
  tab.click("Set the cap")
  tab.click("Export")
  expect tab.has_text(css(".export .alert"), "did not converge")
  tab.click("Download CSV")
  expect tab.downloads()[0].name == "weights-not-converged.csv"
}

test "there's nothing to export while raking is stopped" {
  expect open_village("Region,Town,50\nRegion,Hills,40\nRegion,Isles,10").is_disabled("Export")
}

test "if the data has a column called weight, the dialog says where the new weights are" {
  tab = open_on("Region,Weight\nTown,3\nHills,1", "Region,Town,40\nRegion,Hills,60")
  tab.click("Export")
  expect tab.texts(css(".export .renamed")) == [
    "Your data already has a column called “weight”. It's left as it was, and the new one is “weight_2”.",
  ]
}

test "each added column has its usual name, or the dialog gives the one that it has" {
  set_time_limit(2m)
  usual: List<Text> = ["weight", "effective_sample_size", "converged"]
  own = usual.filter(_ => each(false, true)) + ["weight_2", "Region"]
  tab = open_on("{own.join(",")}\n{own.map(_ => "1").join(",")}", "Region,1,100")
  tab.click("Export")
  tab.click("Download CSV")
  added = csv.rows(tab.downloads()[0].body.utf8_lossy(), ',')[0][own.size..]
  expect added.size == 3
  for at, heading in added {
    expect tab.has_text(css(".export"), "the new one is “{heading}”") == (heading != usual[at])
  }
}
