import test_tabs { BrowserTab, css, open_tab, role }
import ../pages { edit_data, exported, open_on, open_village, paste_data }
import ../rules/fixtures { ageless_responses, even_shares, village_shares }

with test_tabs

fn pick_partner(tab: BrowserTab, label: Str, entry: Str) {
  tab.type("Merge {label} with", entry)
  tab.click(role(:option, entry))
}

test "a target with no respondents stops the process by name, until it's merged" {
  tab = open_tab("/")
  tab.click("Paste your data")
  tab.click("Islands that nobody visited")
  tab.click("Use this data")
  expect tab.texts(css(".stop h3, .reason"))
    == ["Region: Islands", "has no respondents, and a target of 3.0%."]
  expect tab.count(css(".tile, .estimate, .verdict")) == 0
  expect tab.is_disabled("Merge Region: Islands")
  pick_partner(tab, "Region: Islands", "Remote villages")
  tab.click("Merge Region: Islands")
  tab.reload()
  expect tab.texts(css(".targets .name"))[3] == "Remote villages + Islands"
  tab.click("Skip to the end")
  expect tab.texts(css(".verdict, .estimate")) == ["Converged", "53.9%"]
}

test "a misspelled target is named from both sides, and one merge mends it" {
  tab = open_village("Region,Town,50\nRegion,Hils,50")
  expect tab.texts(css(".stop h3")) == ["Region: Hils", "Region: Hills"]
  expect tab.texts(css(".reason"))[1] == "has 2 respondents, but no share of the population."
  pick_partner(tab, "Region: Hills", "Hils")
  tab.click("Merge Region: Hills")
  expect tab.texts(css(".shares")) == ["80.0 / 50.0%", "20.0 / 50.0%"]
}

test "merging two empty categories isn't enough, and can be undone" {
  tab = open_village("Region,Town,40\nRegion,Hills,40\nRegion,Isles,15\nRegion,Reef,5")
  pick_partner(tab, "Region: Reef", "Isles")
  tab.click("Merge Region: Reef")
  expect tab.texts(css(".stop h3, .reason"))
    == ["Region: Isles + Reef", "has no respondents, and a target of 20.0%."]
  tab.click("Undo all merges")
  expect tab.texts(css(".stop h3")) == ["Region: Isles", "Region: Reef"]
}

test "a pasted category can be told from a merged one that has the same name" {
  shares = "Work,Farm,30\nWork,Trade,30\nWork,Farm + Trade,30\nWork,Fish,10"
  tab = open_on("Work\nFarm\nFarm + Trade", shares)
  pick_partner(tab, "Work: Trade", "Farm")
  tab.click("Merge Work: Trade")
  pick_partner(tab, "Work: Fish", "Farm + Trade")
  tab.click("Merge Work: Fish")
  expect tab.texts(css(".shares")) == ["50.0 / 60.0%", "50.0 / 40.0%"]
}

// "A + B" and "B + C" are pasted, and A or C is then merged into B. Each has its own target.
test "each entry in the menu reads differently, and merges with its own category" {
  set_time_limit(2m)
  (merged, picked) = (each("A", "C"), each(0..4))
  shares = "T,A,1000\nT,B,2000\nT,C,4000\nT,A + B,8000\nT,B + C,16000\nT,Empty,69000"
  tab = open_on("T\n{if merged == "A" { "C" } else { "A" }}\nB\nA + B\nB + C", shares)
  pick_partner(tab, "T: {merged}", "B")
  tab.click("Merge T: {merged}")
  tab.click("Merge T: Empty with")
  entries = tab.texts(role(:option))
  expect Set.of(entries).size == 4
  pick_partner(tab, "T: Empty", entries[picked])
  tab.click("Merge T: Empty")
  var targets: List<Int> = if merged == "A" { [3, 4, 8, 16] } else { [1, 6, 8, 16] }
  targets[picked] += 69
  expect tab.texts(css(".shares")) == targets.map(target => "25.0 / {target}.0%")
}

// Everyone is old, and `strays` of them have each spelled their region in a way of their own.
fn with_strays(strays: Int) -> Text {
  var responses = "Region,Age\nTown,Old"
  for n in 0..strays { responses.add("\nStray {n},Old") }
  responses
}

test "a target with no respondents is named first, however many stray spellings come before it" {
  tab = open_on(with_strays(55), "Region,Town,100\nAge,Young,60\nAge,Old,40")
  expect tab.texts(css(".stop h3")) == ["Age: Young"] + List.filled_by(49, n => "Region: Stray {n}")
  expect tab.texts(css(".more p")) == [
    "6 more with respondents, but no share of the population:",
    List.filled_by(6, n => "Region: Stray {n + 49}").join("; "),
  ]
  pick_partner(tab, "Age: Young", "Old")
  tab.click("Merge Age: Young")
  expect tab.texts(css(".stop h3")) == List.filled_by(50, n => "Region: Stray {n}")
}

test "every target with no respondents is named, even past the 50 that get a menu" {
  var shares = "Region,Town,1000\nAge,Old,1000"
  for n in 0..52 { shares.add("\nAge,Band {n},10") }
  tab = open_on(with_strays(1), shares)
  expect tab.texts(css(".stop h3")) == List.filled_by(50, n => "Age: Band {n}")
  expect tab.texts(css(".more p")) == [
    "2 more with no respondents:",
    "Age: Band 50; Age: Band 51",
    "1 more with respondents, but no share of the population:",
    "Region: Stray 0",
  ]
}

// The responses name villages, and the shares name the counties that they're in.
fn open_mismatched(villages: Int, counties: Int) -> BrowserTab {
  responses = "Place" + List.filled_by(villages, n => "\nVillage {n}").join("")
  open_on(responses, List.filled_by(counties, n => "Place,County {n},1000").join("\n"))
}

test "a column that's matched to the wrong trait doesn't draw every pair of categories" {
  set_time_limit(2m)
  expect open_mismatched(300, 47).count(css(".stop option, [role=option]")) <= 200
}

test "however many categories there are, the stop is a page of bounded size" {
  set_time_limit(2m)
  (villages, counties) = each((400, 1), (1, 400), (400, 20))
  tab = open_mismatched(villages, counties)
  tab.click("Merge Place: County 0 with")
  expect tab.count(css("body *")) <= 1000
}

test "a category that's far down a long list is found by typing" {
  set_time_limit(2m)
  tab = open_mismatched(300, 1)
  pick_partner(tab, "Place: County 0", "Village 299")
  tab.click("Merge Place: County 0")
  expect tab.texts(css(".stop h3"))[0] == "Place: Village 0"
  tab.click("Merge Place: Village 0 with")
  expect tab.texts(role(:option)) == ["County 0 + Village 299 (merged)"]
}

fn open_with_refusal_marked() -> BrowserTab {
  tab = open_on(ageless_responses("Refused"), village_shares)
  expect tab.texts(css(".stop h3")) == ["Age: Refused"]
  tab.click("Treat as no answer: Age: Refused")
  tab
}

test "a refusal stops the process until it's treated as no answer, and again once it's unmarked" {
  set_time_limit(2m)
  tab = open_with_refusal_marked()
  if each(false, true) { tab.reload() }
  made = exported(tab)
  expect made.note.contains("In the column Age, we treated “Refused” as no answer.")
  expect made.note.contains(" 3 gave no answer to Age,")
  tab.click("Unmark Age: Refused")
  expect tab.texts(css(".stop h3")) == ["Age: Refused"]
  paste_data(tab, ageless_responses("NA"), village_shares)
  expect made.file == exported(tab).file.replace(",NA,", ",Refused,")
}

test "a mark goes when its answer gets a share, and can't be made again" {
  set_time_limit(2m)
  tab = open_with_refusal_marked()
  edit_data(
    tab,
    ageless_responses("Refused"),
    "{even_shares}\nAge,Young,55\nAge,Old,35\nAge,Refused,10",
  )
  expect tab.texts(css(".notices li"))
    == ["The mark on Refused in Age has gone, since Refused now has a row in the shares."]
  expect tab.has_text(css(".ending"), "Settled after 5 steps.")
  cells = exported(tab).file.lines()[8].split(',').list()
  expect cells[1] == "Refused"
    and cells[2].to_float()?.to_fixed(3) == "0.963"
    and cells[3] == "9.51"
  tab.type("Column to mark", "Age")
  tab.type("Answer to mark", "Refused")
  tab.click("Mark as no answer")
  expect tab.texts(css(".refusal, .marked"))
    == ["“Refused” has a row in the shares, so it stays a category of Age."]
}

test "an answer can be unmarked while the process is stopped, and no answer can't be merged with" {
  set_time_limit(2m)
  tab = open_on(ageless_responses("Refused"), "{village_shares}\nAge,Child,1")
  expect not tab.is_visible("Treat as no answer: Age: Child")
  tab.click("Treat as no answer: Age: Refused")
  tab.click("Merge Age: Child with")
  expect tab.texts(role(:option)) == ["Young", "Old"]
  tab.press("escape")
  tab.click("Unmark Age: Refused")
  expect tab.texts(css(".stop h3")) == ["Age: Child", "Age: Refused"]
}

test "an answer with a share of zero can't be treated as no answer, and the stop says why" {
  tab = open_on(ageless_responses("Refused"), "{village_shares}\nAge,Refused,0")
  expect not tab.is_visible("Treat as no answer: Age: Refused")
  expect tab.texts(css(".objection"))
    == ["“Refused” has a row in the shares, so it stays a category of Age."]
}
