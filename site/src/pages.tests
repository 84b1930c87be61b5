// Steps that several files' page tests share.
import json
import test_tabs { BrowserTab, css, open_blank_tab, open_tab }
import ./rules/examples { Source }
import ./rules/fixtures
import ./rules/plan { Plan }

pub fn paste_data(tab: BrowserTab, responses: Str, shares: Str) {
  tab.click("Paste your data")
  tab.paste("Responses", responses)
  tab.paste("Population shares", shares)
  tab.click("Use this data")
}

pub fn edit_data(tab: BrowserTab, responses: Str, shares: Str) {
  tab.click("Edit")
  tab.type("Responses", responses)
  tab.type("Population shares", shares)
  tab.click("Use this data")
}

pub fn mark(tab: BrowserTab, column: Str, answer: Str) {
  tab.type("Column to mark", column)
  tab.type("Answer to mark", answer)
  tab.click("Mark as no answer")
}

pub fn open_on(responses: Str, shares: Str) -> BrowserTab {
  tab = open_tab("/")
  paste_data(tab, responses, shares)
  tab
}

// This is much quicker than pasting, since the example is never drawn. Tabs share their storage
// only if they name the same `browser`.
pub fn open_saved(
  responses: Str,
  shares: Str,
  plan: Plan? = none,
  browser: Str = "tab",
) -> BrowserTab {
  tab = open_blank_tab(browser: browser)
  tab.store(:session, "source", json.encode(Source { name: "Your data", responses, shares }))
  if plan is some(chosen) { tab.store(:session, "plan", json.encode(chosen)) }
  tab.visit("/")
  tab
}

pub const districts: List<Text> = [
  "Kampala", "Kabale", "Kabarole", "Kaberamaido", "Kalangala", "Kaliro", "Kamuli",
  "Kamwenge", "Kanungu", "Kapchorwa", "Kasese North", "Kasese South", "Katakwi", "Kayunga",
]

// Fourteen districts of very different sizes, and three more traits. Some gave no age.
pub fn open_districts() -> BrowserTab {
  var responses = "District,Age,Schooling,Sex,Safe water", shares = "", n = 0
  for d, size in [60, 25, 3, 2, 2, 18, 30, 4, 12, 2, 20, 9, 3, 2] {
    shares.add("District,{districts[d]},{1000 + size * 100}\n")
    for _ in 0..size {
      n += 1
      age = ["18–24", "25–39", "40–59", "60+", "60+", "40–59", ""][n % 7]
      schooling = ["None", "Primary", "Secondary"][n % 3]
      responses.add(
        "\n{districts[d]},{age},{schooling},{["Women", "Men"][n % 2]},{["yes", "no"][n % 5 % 2]}"
      )
    }
  }

  (_, others) = examples.water_survey().shares.cut_text("Remote villages,18\n")
  open_on(responses, shares + (others else panic("the example has remote villages")))
}

// There's one response for each pair of a district and an age, and so one tile.
pub fn open_grid(columns: Int, rows: Int) -> BrowserTab {
  responses = List.filled_by(columns * rows, n => "\n{n / rows},{n % rows}")
  shares =
    List.filled_by(columns, n => "District,{n},1000") + List.filled_by(rows, n => "Age,{n},1000")
  open_on("District,Age{responses.join("")}", shares.join("\n"))
}

// A row of the table of plans. Its `estimate` is empty if there's nothing to estimate.
pub data Tried { plan: Text, result: Text, estimate: Text, size: Text, largest: Text, rewind: Text }

pub fn tried(tab: BrowserTab) -> List<Tried> {
  columns = List.filled_by(6, at => tab.texts(css(".trials td:nth-child({at + 1})")))
  List.filled_by(columns[0].size, row => Tried {
    plan: columns[0][row],
    result: columns[1][row],
    estimate: columns[2][row],
    size: columns[3][row],
    largest: columns[4][row],
    rewind: columns[5][row],
  })
}

pub fn Tried.cells(self) -> List<Text> { [@plan, @result, @estimate, @size, @largest, @rewind] }

pub fn plans(tab: BrowserTab) -> List<Text> { tried(tab).map(it => it.plan) }

pub data Handed { note: Text, file: Text }

pub fn exported(tab: BrowserTab) -> Handed {
  tab.click("Export")
  note = tab.texts(css(".export blockquote")).join("")
  tab.click("Download CSV")
  tab.click("Close")
  downloads = tab.downloads()
  Handed { note, file: downloads[downloads.size - 1].body.utf8_lossy() }
}

// Opens the page on the ten villagers, whose weights can be worked out by hand.
pub fn open_village(shares: Str = fixtures.village_shares) -> BrowserTab {
  open_on(fixtures.village_responses, shares)
}
