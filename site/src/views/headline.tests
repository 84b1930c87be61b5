import test_tabs { BrowserTab, css, open_tab }
import ../pages { paste_data }
import ../rules/fixtures

with test_tabs

fn open_households() -> BrowserTab {
  tab = open_tab("/")
  paste_data(tab, fixtures.household_responses, fixtures.even_shares)
  tab.click("Skip to the end")
  tab
}

// The town's weights are 5/4 and the hills' 5/6, so it's (5/4 + 5/6) / (5/4 + 5/6 + 5/6).
test "N/A is left out of an estimate, and isn't offered as an answer" {
  tab = open_households()
  expect tab.texts(css(".estimate, .answered")) == ["71.4%", "Among the 3 who answered"]
  expect tab.texts(css(".headline option")).filter(it => it.starts_with("Safe water"))
    == ["Safe water: yes", "Safe water: no"]
}

// It's (5/4 + 5/6 + 5/6) / 5.
test "a question about an ID can be estimated, and a column of IDs can't" {
  tab = open_households()
  expect tab.texts(css(".headline option")).filter(it => it.contains("ID"))
    == ["Has national ID: yes", "Has national ID: no"]
  tab.type("What to estimate", "Has national ID: yes")
  expect tab.texts(css(".estimate, .answered")) == ["58.3%"]
}

// The town's weights are 2/3 and the hills' 2, so it's (129 × 2/3 + 60 × 2) / 4.
test "the page doesn't open on a column that numbers the rows, but still offers it" {
  tab = open_tab("/")
  paste_data(tab, fixtures.fetching_responses, fixtures.even_shares)
  tab.click("Skip to the end")
  expect tab.value("What to estimate") == "Minutes (average)"
  expect tab.texts(css(".estimate")) == ["51.5"]
  tab.type("What to estimate", "Household (average)")
  expect tab.texts(css(".estimate")) == ["3.00"]
}

fn open_readings(town: [Text], hills: Str) -> BrowserTab {
  rows = town.map(reading => "\nTown,{reading}").join("")
  tab = pages.open_on("Region,Arsenic{rows}\nHills,{hills}", fixtures.even_shares)
  tab.click("Skip to the end")
  tab
}

// The value, the margin, the shift, and the estimate of each tried plan.
fn figures(tab: BrowserTab) -> List<Text> {
  tab.texts(css(".estimate, .margin, .shift, .trials td:nth-child(3)"))
}

test "a small average gets the decimals that it needs, and a larger one keeps its two" {
  expect figures(open_readings(["0.001", "0.001", "0.001"], "0.008"))
    == ["0.00450", "± 0.00396", "0.00175 above the unweighted 0.00275", "0.00450"]
  expect figures(open_readings(["1", "1", "1"], "8"))
    == ["4.50", "± 3.96", "1.75 above the unweighted 2.75", "4.50"]
}
