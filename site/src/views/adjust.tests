import test_tabs { css, open_tab, wait }
import ../pages { open_village, paste_data, plans }
import ../rules/fixtures { village_responses, village_shares }

with test_tabs

test "a cap rewinds the run, and buys back some of the effective sample" {
  tab = open_tab("/")
  tab.click("Play")
  tab.click("Cap at ×5")
  wait(10s)
  expect tab.is_visible("Step 0 of 13")
  tab.click("Skip to the end")
  expect tab.texts(css(".verdict, .estimate")) == ["Converged", "54.3%"]
  expect tab.texts(css(".headline dd b")) == ["258", "1.86", "×5.00"]
  tab.click("Cap at ×5")
  expect tab.is_visible("Step 13 of 13, round 4")
  tab.click("No cap")
  expect tab.is_visible("Step 0 of 11")
}

// Twenty people can't make up 14% of 480 unless each counts 3.36 times.
test "a cap that's too low says so, and the cap that it suggests works" {
  tab = open_tab("/")
  tab.click("Cap at ×3")
  expect tab.has_text(css(".ending"), "“18–24” alone needs a cap of at least 3.4.")
  tab.click("Skip to the end")
  expect tab.texts(css(".verdict")) == ["Did not converge"]
  tab.type("Another cap", "3.4")
  tab.click("Set the cap")
  expect tab.has_text(css(".ending"), "Settled after")
  expect tab.attribute("Cap at ×3.4", "aria-pressed") == "true"
}

test "a cap that makes no sense is refused" {
  tab = open_tab("/")
  tab.type("Another cap", "0.5")
  tab.click("Set the cap")
  expect tab.has_text(css(".adjust [role=alert]"), "from 1 to 100")
  expect tab.attribute("No cap", "aria-pressed") == "true"
}

test "a looser tolerance settles sooner" {
  tab = open_village()
  tab.click("Within 0.5 points")
  expect tab.texts(css(".ending"))
    == ["Settled after 4 steps. Every target is within 0.5 points, all at once."]
}

test "a thin category can be merged, and split again" {
  tab = open_tab("/")
  expect tab.count(css(".thin")) == 1 and tab.has_text(css(".thin"), "18–24")
  tab.click("Age: 18–24")
  expect not tab.is_visible("Merge in Age")
  tab.click("Age: 25–39")
  tab.click("Merge in Age")
  expect tab.texts(css(".shares"))[4..7] == ["24.8 / 46.0%", "34.6 / 33.0%", "40.6 / 21.0%"]
  expect tab.count(css(".thin")) == 0 and not tab.is_checked("Age: 40–59")
  tab.click("Split Age: 18–24 + 25–39")
  expect tab.texts(css(".shares"))[4] == "4.2 / 14.0%"
}

test "the traits can be matched in another order" {
  set_time_limit(2m)
  tab = open_village()
  tab.press_in("Move Age", "enter")
  tab.press("up")
  tab.press("enter")
  tab.click("Match Age")
  expect tab.texts(css(".trait h3")) == ["Age", "Region"]
  expect tab.texts(css(".shares"))[..2] == ["60.0 / 60.0%", "40.0 / 40.0%"]

  // Moving it back is the first plan again, and not a third.
  tab.press_in("Move Age", "enter")
  tab.press("down")
  tab.press("enter")
  expect plans(tab) == ["Plain raking", "Age → Region"]
}

test "new data starts with a fresh plan" {
  tab = open_tab("/")
  tab.click("Cap at ×3")
  paste_data(tab, village_responses, village_shares)
  expect tab.attribute("No cap", "aria-pressed") == "true"
}
