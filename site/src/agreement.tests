// No claim says what a view draws, so this holds all that the page says about convergence against
// the weights in the file that it hands over.
import test_tabs { BrowserTab, css }
import ./pages { open_saved }
import ./rules/fieldwork { Fieldwork, kish }

with test_tabs

test "on generated surveys, the page says what its file's weights bear out" (work: Fieldwork) {
  set_time_limit(3m)
  tab = open_saved(work.responses(), work.shares(), plan: work.plan())
  expect tab.texts(css(".stop h3")) == work.obstacles()
  expect tab.is_disabled("Export") == not work.obstacles().is_empty()
  if work.obstacles().is_empty() { expect_agreement(tab, work) }
}

fn expect_agreement(tab: BrowserTab, work: Fieldwork) {
  tab.click("Export")
  tab.click("Download CSV")
  download = tab.downloads()[0]
  by_row = work.read_back(download.body.utf8_lossy()).by_row
  on_target = work.turns().map(t => work.is_on_target(t, by_row))
  is_converged = on_target.all(it => it)
  expect download.name == if is_converged { "weights.csv" } else { "weights-not-converged.csv" }
  expect tab.count(css(".export .alert")) == if is_converged { 0 } else { 1 }
  expect tab.has_text(css(".export blockquote"), "Raking converged") == is_converged
  expect tab.has_text(css(".export blockquote"), "did not converge") == not is_converged
  expect is_shown_as(tab.texts(css(".export dd"))[1], kish(by_row), 0.5)
  tab.click("Close")

  verdict: Text = if is_converged { "Converged" } else { "Did not converge" }
  tone: Text = if is_converged { "success" } else { "danger" }
  expect tab.texts(css(".trials .status.{tone}")) == [verdict]
  expect tab.count(css(".ending.off")) == if is_converged { 0 } else { 1 }

  // At equal weights, which is where the page starts, and then at the file's.
  expect_standings(tab, work, by_row.map(_ => 1))
  if not tab.is_disabled("Skip to the end") {
    expect tab.texts(css(".verdict")) == ["Not converged yet"]
    tab.click("Skip to the end")
  }

  expect_standings(tab, work, by_row)
  expect tab.texts(css(".verdict.{tone}")) == [verdict]
  expect tab.has_text(css(".caption"), "Every target is within") == is_converged
  expect tab.count(css(".step:last-child .miss.off")) == on_target.count(it => not it)
}

fn expect_standings(tab: BrowserTab, work: Fieldwork, by_row: [Int]) {
  expect tab.texts(css(".trait h3")) == work.turns().map(t => fieldwork.traits[t])
  expect tab.texts(css(".standing")).map(it => it == "✓ on target")
    == work.turns().map(t => work.is_on_target(t, by_row))
  expect tab.texts(css(".unanswered")) == work.unanswered()
  classes = work.turns().flat_map(t => work.classes(t).map(class => (t, class)))
  shares = tab.texts(css(".shares b"))
  expect shares.size == classes.size
  for c, (t, class) in classes {
    expect is_shown_as(
      shares[c],
      100.0 * F64(class.rows.sum(r => by_row[r])) / F64(work.answering(t, by_row)),
      0.05,
    )
  }

  expect is_shown_as(tab.texts(css(".estimate"))[0], work.estimate(by_row), 0.05)
  expect is_shown_as(tab.texts(css(".effective b"))[0], kish(by_row), 0.5)
}

fn is_shown_as(shown: Str, exact: F64, rounding: F64) -> Bool {
  (shown.replace("%", "").to_float() else panic("“{shown}” isn't a number")).is_near(
    exact,
    rounding + 1e-9,
  )
}
