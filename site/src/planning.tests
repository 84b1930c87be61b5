import test_tabs { BrowserTab, css }
import ./pages { edit_data, open_on, open_saved, paste_data, plans }
import ./rules/fixtures { even_shares }

with test_tabs

const six = "Region,Age\nTown,Young\nTown,Old\nHills,Mid\nHills,Old\nTown,Mid\nHills,Young"
const seven = "{six}\nTown,Young"
const shares = "{even_shares}\nAge,Young,40\nAge,Mid,35\nAge,Old,25"

fn open_merged_and_capped() -> BrowserTab {
  tab = open_on(six, shares)
  tab.click("Age: Mid")
  tab.click("Age: Old")
  tab.click("Merge in Age")
  tab.click("Cap at ×3")
  tab
}

fn expect_effective_size(tab: BrowserTab, size: Str) {
  tab.click("Export")
  expect tab.has_text(css(".export blockquote"), "effective sample size is {size},")
  tab.click("Close")
}

test "an edit keeps the merge and the cap, also through a reload, and forgets the other plans" {
  tab = open_merged_and_capped()
  tab.click("Skip to the end")
  edit_data(tab, seven, shares)
  if each(false, true) { tab.reload() }
  expect plans(tab) == ["Capped at ×3 · Merged Age: Mid + Old"]
  expect tab.is_visible("Your data · 7 responses") and tab.is_visible("Step 0 of 3")
  expect tab.has_text(css(".ending"), "Settled after 3 steps.")
  expect_effective_size(tab, "6.85")
}

test "pasting starts afresh, even with the tables that are in use" {
  tab = open_merged_and_capped()
  edit_data(tab, seven, shares)
  paste_data(tab, seven, shares)
  expect plans(tab) == ["Plain raking"]
  expect_effective_size(tab, "6.73")
}

test "a merge that an edit leaves with one member goes, and is named" {
  tab = open_merged_and_capped()
  edit_data(tab, seven, shares)
  expect tab.count(css(".notices")) == 0
  edit_data(tab, seven.replace("Mid", "Old"), "{even_shares}\nAge,Young,40\nAge,Old,60")
  expect tab.texts(css(".notices li"))
    == ["The merge of Mid and Old in Age has gone, since Mid is now in neither table."]
  expect plans(tab) == ["Capped at ×3"]
  expect_effective_size(tab, "6.85")
}

test "the dialog says what will become of the plan, and that's what happens" {
  tab = open_merged_and_capped()
  button = each("Edit", "Paste your data")
  tab.click(button)
  keeps = tab.has_text(css(".data footer"), "keeps your cap")
  expect keeps == (button == "Edit") and keeps != tab.has_text(css(".data footer"), "clears")
  tab.click("An example water survey")
  tab.click("Use this data")
  expect plans(tab) == [if keeps { "Capped at ×3" } else { "Plain raking" }]
}

test "the plan outlasts an edit that stops raking, and the edit that mends that" {
  tab = open_merged_and_capped()
  edit_data(tab, "{six}\nTwon,Young", shares)
  tab.click("Edit the data")
  tab.type("Responses", seven)
  tab.click("Use this data")
  expect plans(tab) == ["Capped at ×3 · Merged Age: Mid + Old"]
}

test "an edit that can't be saved keeps the plan, and a reload goes back to both from before" {
  tab = open_merged_and_capped()
  tab.set_storage_full(true)
  edit_data(tab, seven.replace("Mid", "Old"), "{even_shares}\nAge,Young,40\nAge,Old,60")
  tab.set_storage_full(false)
  expect plans(tab) == ["Capped at ×3"]
  tab.reload()
  expect tab.is_visible("Your data · 6 responses")
  expect plans(tab) == ["Capped at ×3 · Merged Age: Mid + Old"]
}

// A survey with these traits, of `jobs` categories for "job" and three for any other.
fn survey_of(traits: [Text], jobs: Int) -> Source {
  var responses = "job,age,area,sex", listed = ""
  for n in 0..40 {
    responses.add("\nc{n % jobs},c{n / 5 % 3},c{n / 2 % 3},c{n / 7 % 3}")
  }

  for name in traits {
    for c in 0..if name == "job" { jobs } else { 3 } {
      listed.add("{name},c{c},{1000 + c * 300}\n")
    }
  }

  Source { name: "Your data", responses, shares: listed }
}

// The plan as the page lists it, and the file of weights.
fn plan_and_file(tab: BrowserTab) -> List<Text> {
  tab.click("Export")
  tab.click("Download CSV")
  plans(tab) + [tab.downloads()[0].body.utf8_lossy()]
}

test "whatever an edit changes, the weights are those of the kept plan made by hand" {
  set_time_limit(3m)
  var before = Plan { order: ["area", "age", "job"], cap: 15, tolerance: 100 }
  before.merge("job", ["c1", "c2", "c3"])
  before.merge("age", ["c0", "c2"])
  first = survey_of(["job", "age", "area"], 4)
  tab = open_saved(first.responses, first.shares, plan: before)

  (jobs, loses_age, gains_sex, is_shouted) =
    (each(2..=4), each(false, true), each(false, true), each(false, true))
  traits = ["sex", "job", "age", "area"]
    .map(name => Text(name))
    .filter(name => (name != "sex" or gains_sex) and (name != "age" or not loses_age))
  plain = survey_of(traits, jobs)
  after = Source { ..plain, shares: spelled(plain.shares, is_shouted) + "\n" }
  edit_data(tab, after.responses, after.shares)

  order = ["area", "age", "job", "sex"].filter(name => traits.has(name))
  var by_hand = Plan { ..before, order: order.map(it => spelled(it, is_shouted)), merges: [] }
  if jobs > 2 {
    members = List.filled_by(jobs - 1, c => spelled("c{c + 1}", is_shouted))
    by_hand.merge(spelled("job", is_shouted), members)
  }

  if not loses_age {
    by_hand.merge(spelled("age", is_shouted), ["c0", "c2"].map(it => spelled(it, is_shouted)))
  }

  named = tab.texts(css(".notices li"))
  expect plan_and_file(tab)
    == plan_and_file(open_saved(after.responses, after.shares, plan: by_hand, browser: "by hand"))
  expect named.count(it => it.contains("c1, c2 and c3 in job")) == if jobs < 4 { 1 } else { 0 }
  expect named.count(it => it.contains("c0 and c2 in age")) == if loses_age { 1 } else { 0 }
}

test "a chosen order is kept while the shares happen to be in it, and is listed once" {
  set_time_limit(2m)
  first = survey_of(["job", "age"], 3)
  tab = open_saved(first.responses, first.shares, plan: Plan { order: ["age", "job"] })
  swapped = survey_of(["age", "job"], 3)
  edit_data(tab, swapped.responses, swapped.shares)
  for direction in ["down", "up"] {
    tab.press_in("Move age", "enter")
    tab.press(direction)
    tab.press("enter")
  }

  expect plans(tab) == ["age → job", "job → age"]
  edit_data(tab, swapped.responses, survey_of(["sex", "job", "age"], 3).shares)
  expect plans(tab) == ["age → job → sex"]
  edit_data(tab, swapped.responses, survey_of(["job"], 3).shares)
  expect plans(tab) == ["Plain raking"]
}

fn spelled(name: Str, is_shouted: Bool) -> Text {
  if is_shouted { name.upper_ascii() } else { name }
}
