// What the page says about anything that it changed or dropped as it read the tables.
import csv
import test_tabs { BrowserTab, css }
import ./pages { open_on }
import ./rules/fixtures { household_responses, town_and_hills }

with test_tabs

const short_shares = "Regoin,Isles,<1\nRegion,Town,49\nRegion,Hills,49"

fn said(tab: BrowserTab) -> List<Text> { tab.texts(css(".notices li")) }

test "shares that total 98% are scaled, and the page and the note both say so" {
  tab = open_on(household_responses, short_shares)
  scaled = "The shares for Region totalled 98% and were scaled to 100%."
  expect said(tab).has(scaled)
  tab.click("Export")
  expect tab.has_text(css(".export blockquote"), scaled)
  tab.click("Download CSV")
  file = tab.downloads()[0].body
  expect file.contains("Town,yes,yes,1,1.250000,") and file.contains("Hills,no,yes,3,0.833333,")
}

test "a first row of shares that's taken for headings is quoted" {
  expect said(open_on(household_responses, short_shares))
    .has("The first row of shares was taken for headings: “Regoin,Isles,<1”.")
}

test "a cell that runs over several lines is counted, with the line where it begins" {
  responses = """
    Region,Remark
    Town,"too far
    Town,fine
    Hills,ok
    Hills,pipe is 5"
    Town,good
    Hills,bad
    """
  tab = open_on(responses, fixtures.even_shares)
  expect tab.is_visible("Your data · 3 responses")
  expect said(tab) == [
    "In the responses, 1 cell runs over several lines, from line 2. If that's from stray quotes, the rows between them weren't counted.",
  ]
}

test "when the tables were read as they stand, the page and the note say nothing" {
  tab = open_on(household_responses, "Trait,Category,Share\nRegion,Town,0.7\nRegion,Hills,0.3")
  expect tab.count(css(".notices")) == 0
  tab.click("Export")
  expect not tab.has_text(css(".export blockquote"), "scaled")
}

test "each liberty that was taken is told, running or stopped, for as long as its data is in use" {
  set_time_limit(2m)
  (is_scaled, has_headings, is_joined, is_stopped) =
    (each(false, true), each(false, true), each(false, true), each(false, true))
  remark = if is_joined { "\"far\nTown,near\"" } else { "far" }
  last = if is_stopped { "Isles" } else { "Hills" }
  headings = if has_headings { "Variable,Level,Percent\n" } else { "" }
  tab = open_on(
    "Region,Remark\nHills,dry\nTown,{remark}\n{last},dry",
    "{headings}Region,Town,0.5\nRegion,Hills,{if is_scaled { 0.515 } else { 0.5 }}",
  )

  expect tab.is_visible(css(".stop")) == is_stopped
  told = said(tab)
  due = [(is_scaled, "Region totalled 101.5%"), (has_headings, "Level"), (is_joined, "line 3")]
  expect told.size == due.count(it => it.0)
  for (is_due, words) in due { expect told.any(it => it.contains(words)) == is_due }

  if not is_stopped { tab.click("Cap at ×3") }
  expect said(tab) == told
  tab.reload()
  expect said(tab) == told
  pages.edit_data(tab, "Region\nTown\nHills", fixtures.even_shares)
  expect tab.count(css(".notices")) == 0
}

test "a mistyped percentage is still read as a head count, and the page says so" {
  tab = open_on(town_and_hills(2, 1), "Region,Town,4500\nRegion,Hills,55")
  expect said(tab) == ["The numbers for Region were read as head counts that total 4,555."]
  handed = pages.exported(tab)
  expect handed.file.contains("Town,1.481888,") and handed.file.contains("Hills,0.036225,")
  expect not handed.note.contains("head counts")
}

test "head counts are told of, running or stopped, until an edit makes them percentages" {
  is_stopped = each(false, true)
  tab = open_on(
    town_and_hills(2, if is_stopped { 0 } else { 1 }),
    "Region;Town;45,125\nRegion;Hills;24,875",
  )
  expect tab.is_visible(css(".stop")) == is_stopped
  told = said(tab)
  expect told == ["The numbers for Region were read as head counts that total 70,000."]
  if not is_stopped { tab.click("Cap at ×3") }
  tab.reload()
  expect said(tab) == told
  pages.edit_data(tab, town_and_hills(2, 1), "Region;Town;45\nRegion;Hills;55")
  expect said(tab) == []
}

test "numbers that add up as percentages too are only said to be scaled" {
  expect said(open_on(town_and_hills(2, 1), "Region;Town;60,000\nRegion;Hills;39,000")) == [
    "The shares for Region, if they're percentages and not head counts, totalled 99% and were scaled to 100%.",
  ]
}

// Region comes first in the shares, but every scaled trait is told of before any counted one.
test "all four notices come in a fixed order, and the note has only the first" {
  tab = open_on(
    "Region,Age,Note\nTown,Old,\"dry\nfar\"\nHills,Young,ok",
    "Variable,Level,Number\nRegion,Town,6000\nRegion,Hills,4000\nAge,Old,59.4\nAge,Young,39.6",
  )
  told = said(tab)
  expect told == [
    "The shares for Age totalled 99% and were scaled to 100%.",
    "The numbers for Region were read as head counts that total 10,000.",
    "The first row of shares was taken for headings: “Variable,Level,Number”.",
    "In the responses, 1 cell runs over several lines, from line 2. If that's from stray quotes, the rows between them weren't counted.",
  ]
  handed = pages.exported(tab)
  expect told.map(sentence => handed.note.contains(sentence)) == [true, false, false, false]
  expect csv.rows(handed.file, ',').map(row => Text(row[3])) == ["weight", "1.200000", "0.800000"]
}
