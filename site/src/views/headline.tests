import test_tabs { BrowserTab, css }
import ../pages { open_on, paste_data, tried }
import ../rules/fixtures

with test_tabs

fn open_households() -> BrowserTab {
  tab = open_on(fixtures.household_responses, fixtures.even_shares)
  tab.click("Skip to the end")
  tab
}

// The town's weights are 5/4 and the hills' 5/6, so it's (5/4 + 5/6) / (5/4 + 5/6 + 5/6).
test "N/A is left out of an estimate, and isn't offered as an answer" {
  tab = open_households()
  expect tab.texts(css(".estimate, .answered")) == ["71.4%", "Among the 3 who answered"]
  expect tab.texts(css(".headline option")).filter(it => it.starts_with("Safe water"))
    == ["Safe water: yes", "Safe water: no"]
}

// It's (5/4 + 5/6 + 5/6) / 5.
test "a question about an ID can be estimated, and a column of IDs can't" {
  tab = open_households()
  expect tab.texts(css(".headline option")).filter(it => it.contains("ID"))
    == ["Has national ID: yes", "Has national ID: no"]
  tab.type("What to estimate", "Has national ID: yes")
  expect tab.texts(css(".estimate, .answered")) == ["58.3%"]
}

// The town's weights are 2/3 and the hills' 2, so it's (129 × 2/3 + 60 × 2) / 4.
test "the page doesn't open on a column that numbers the rows, but still offers it" {
  tab = open_on(fixtures.fetching_responses, fixtures.even_shares)
  tab.click("Skip to the end")
  expect tab.value("What to estimate") == "Minutes (average)"
  expect tab.texts(css(".estimate")) == ["51.5"]
  tab.type("What to estimate", "Household (average)")
  expect tab.texts(css(".estimate")) == ["3.00"]
}

fn open_readings(town: [Text], hills: Str) -> BrowserTab {
  rows = town.map(reading => "\nTown,{reading}").join("")
  tab = pages.open_saved("Region,Arsenic{rows}\nHills,{hills}", fixtures.even_shares)
  tab.click("Skip to the end")
  tab
}

// The value, the margin, the shift, and the estimate of each tried plan.
fn figures(tab: BrowserTab) -> List<Text> {
  tab.texts(css(".estimate, .margin, .shift")) + tried(tab).map(it => it.estimate)
}

test "a small average gets the decimals that it needs, and a larger one keeps its two" {
  expect figures(open_readings(["0.001", "0.001", "0.001"], "0.008"))
    == ["0.00450", "± 0.00396", "0.00175 above the unweighted 0.00275", "0.00450"]
  expect figures(open_readings(["1", "1", "1"], "8"))
    == ["4.50", "± 3.96", "1.75 above the unweighted 2.75", "4.50"]
}

type Places = Int where 0 <= it <= 15

// Three readings, in whole units of their last decimal place. The weights are 0.75, 0.75 and 1.5.
test "every figure of an average has the decimals that the size of its numbers calls for" (
  units: [i8; 3],
  places: Places,
) {
  set_time_limit(2m)
  values = units.map(it => F64(it) / F64(10.pow(places)))
  cells = values.map(it => it.to_fixed(places + 4))
  tab = open_readings(cells[..2], cells[2])

  (plain, raked) = (values.sum() / 3.0, (values[0] + values[1] + 2.0 * values[2]) / 4.0)
  spread = (values + [values[2]]).sum(it => (it - raked) * (it - raked)) / 4.0
  exact = [raked, 1.96 * (spread * 0.375).sqrt(), (raked - plain).abs(), plain, raked]
  shown = figures(tab).join(" ").split(' ').list().filter(word => word.has('.')).map(it => Text(it))
  expect shown.size == exact.size

  // The mean of the sizes is a third of this, and has `digits` whole units.
  sum = units.sum(it => Int(it).abs())
  digits = [3, 30, 300].count(least => sum >= least)
  is_small = 0 < 10 * sum < 3 * 10.pow(places)
  for at, text in shown {
    decimals = text.cut('.').1?.size else 0
    if is_small {
      expect decimals == min(places + 3 - digits, 12)
    } else {
      expect decimals == if exact[at].abs() >= 10.0 { 1 } else { 2 }
    }

    number = text.to_float() else panic("“{text}” isn't a number")
    expect number.is_near(exact[at], 0.501 / F64(10.pow(decimals)))
  }
}

// With -99 among them, the numbers aren't small.
test "the decimals go by the answers that count, and no tried plan's small average reads as zero" {
  tab = open_readings(["0.001", "0.001", "0.001", "-99", "NA", "unsure"], "0.008")
  expect figures(tab)[3..] == ["-9.89"]
  pages.mark(tab, "Arsenic", "-99")
  expect figures(tab)[3..] == ["-9.89490", "0.00567"]
  tab.click("Go back to Plain raking")
  expect figures(tab)[3..] == ["-9.89", "0.00567"]
}

test "an average with all 12 decimals fits its panel, on any screen" {
  set_time_limit(2m)
  tab = open_readings(["-0.0000000001", "-0.0000000001"], "-0.0000000008")
  expect figures(tab)[0] == "-0.000000000450"
  for width in [360, 800, 1280] {
    tab.resize(width, 800)
    expect not tab.overflows_horizontally(css("html, .headline, .figure"))
  }
}

test "an average says which answers it had to leave out, and which it had to guess at" {
  tab = open_on("Region;Goats\nTown;1\nTown;2\nTown;3\nTown;10+\nTown;", "Region,Town,100")
  expect tab.texts(css(".estimate, .answered, .caveat"))
    == ["2.00", "Among the 3 who answered", "Leaves out 1 answer that isn't a number: “10+”"]
  paste_data(tab, "Region;Income\nTown;1.200\nTown;800", "Region,Town,100")
  expect tab.texts(css(".caveat")) == ["Reads “1.200” as 1.2"]
}

test "a large average has no decimals, and its chart counts in thousands" {
  tab = open_on(
    "Region,Income\nTown,20000\nTown,30000\nTown,40000\nHills,10000\nHills,unsure\nTown,a lot",
    fixtures.even_shares,
  )
  tab.click("Skip to the end")
  expect figures(tab) == ["22,000", "± 12,095", "3,000 below the unweighted 25,000", "22,000"]
  expect tab.texts(css(".caveat")) == ["Leaves out 2 answers that aren't numbers, such as “unsure”"]
  expect tab.texts(css(".headline .tick")) == ["0", "10k", "20k", "30k", "40k"]
}

type Reply = number | blank | not_asked | words | amount_of_money

test "everyone who answered is in the average, or is said to be left out" {
  set_time_limit(2m)
  replies = [each(Reply.all), each(Reply.all)]
  cells = replies.map(reply => match reply {
    :number => "7"
    :blank => ""
    :not_asked => "NA"
    :words => "a few"
    :amount_of_money => "$1,200"
  })

  tab = open_on(
    "Region;Spend" + "\nTown;7".repeat(3) + cells.map(it => "\nTown;{it}").join(""),
    "Region,Town,100",
  )
  counted = tab.texts(css(".answered")).first().map(it => first_number(it)) else 5
  left_out = tab.texts(css(".caveat")).sum(it => first_number(it))
  expect counted == 3 + replies.count(reply => reply == :number)
  expect counted + left_out == 5 - replies.count(reply => reply is :blank | :not_asked)
}

fn first_number(sentence: Str) -> Int {
  sentence.words().list().filter_map(word => word.to_int())[0]
}
