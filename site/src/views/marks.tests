import test_tabs { BrowserTab, css, role }
import ../pages { edit_data, exported, mark, open_on, paste_data, tried }
import ../rules/fixtures { even_shares, fetching_responses }

with test_tabs

fn open_marked() -> BrowserTab {
  tab = open_on(fetching_responses, even_shares)
  mark(tab, "Minutes", "99")
  tab
}

fn estimates(tab: BrowserTab) -> List<Text> { tried(tab).map(it => "{it.plan} = {it.estimate}") }

// It's (30 × 2/3 + 60 × 2) / (2 × 2/3 + 2).
test "a mark rewinds, and leaves its answer out of its own column's estimates" {
  set_time_limit(2m)
  tab = open_on(fetching_responses, even_shares)
  tab.click("Skip to the end")
  plain = exported(tab)
  expect tab.texts(css(".headline option")).has("Minutes: 99")
  mark(tab, "Minutes", "99")
  expect tab.is_visible("Step 0 of 1")
  tab.click("Skip to the end")
  expect tab.texts(css(".estimate, .answered")) == ["42.0", "Among the 3 who answered"]
  expect tab.texts(css(".headline option")).filter(it => it.ends_with("99")) == ["Litres: 99"]
  expect estimates(tab) == ["Plain raking = 51.5", "Marked Minutes: 99 = 42.0"]
  made = exported(tab)
  expect made.file == plain.file
  expect made.note.contains("In the column Minutes, we treated “99” as no answer.")
  tab.type("What to estimate", "Litres (average)")
  expect estimates(tab) == ["Plain raking = 30.0", "Marked Minutes: 99 = 30.0"]
}

test "unmarking is the first plan again, and the other keeps its own estimate" {
  set_time_limit(2m)
  tab = open_marked()
  tab.click("Unmark Minutes: 99")
  expect tab.count(css(".marked")) == 0
  expect estimates(tab) == ["Plain raking = 51.5", "Marked Minutes: 99 = 42.0"]
  tab.type("What to estimate", "Minutes: 99")
  expect estimates(tab) == ["Plain raking = 16.7%", "Marked Minutes: 99 = —"]
  tab.click("Go back to Marked Minutes: 99")
  expect tab.value("What to estimate") == "Minutes (average)" and tab.count(css(".marked")) == 1
}

test "a mark lasts through an edit and a reload, and pasting clears it" {
  set_time_limit(2m)
  tab = open_marked()
  edit_data(tab, "{fetching_responses}\n5,Hills,99,5", even_shares)
  tab.reload()
  expect tab.texts(css(".answered, .marked span")) == ["Among the 3 who answered", "Minutes: 99"]
  paste_data(tab, fetching_responses, even_shares)
  expect estimates(tab) == ["Plain raking = 51.5"]
}

test "a mark goes with its column, and is named" {
  set_time_limit(2m)
  tab = open_marked()
  edit_data(tab, fetching_responses.replace("Minutes", "Time"), even_shares)
  expect tab.texts(css(".notices li"))
    == ["The mark on 99 in Minutes has gone, since Minutes is no longer a column."]
  expect estimates(tab) == ["Plain raking = 51.5"]
}

test "a refusal gives its reason and changes nothing, and goes once the data is mended" {
  set_time_limit(2m)
  tab = open_on(fetching_responses, even_shares)
  mark(tab, "Minutes", "9")
  expect tab.texts(css(".refusal")) == ["Nobody answered “9” in Minutes, so it can't be marked."]
  expect estimates(tab) == ["Plain raking = 51.5"]
  edit_data(tab, fetching_responses.replace("99", "9"), even_shares)
  expect tab.count(css(".refusal")) == 0
}

test "an answer can be picked from those that its column has" {
  set_time_limit(2m)
  tab = open_marked()
  tab.click("Answer to mark")
  expect tab.texts(css("[role=option]")) == ["10", "20", "60"]
  tab.click(role(:option, "60"))
  tab.press("enter")
  expect tab.texts(css(".marked span")) == ["Minutes: 60", "Minutes: 99"]
}
