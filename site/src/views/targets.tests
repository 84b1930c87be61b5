import test_tabs { BrowserTab, css }
import ../pages { open_districts, open_village }

with test_tabs

fn style_in_town(tab: BrowserTab, part: Str) -> Text {
  tab.attribute(css(".trait:first-child li:first-child {part}"), "style") else ""
}

// The town's largest share is 80%, so a full bar is 83.2%. Its target of 50% is 60.1% of that.
test "a bar is its category's share, on the same scale as its target's tick" {
  set_time_limit(2m)
  tab = open_village()
  expect style_in_town(tab, ".fill").starts_with("width: 96.15")
  expect style_in_town(tab, ".tick").starts_with("left: 60.09")
  tab.click("Match Region")
  expect style_in_town(tab, ".fill").starts_with("width: 60.09")
  expect style_in_town(tab, ".tick").starts_with("left: 60.09")
}

test "with 14 districts, the last trait is still inside the panel" {
  set_time_limit(2m)
  tab = open_districts()
  for width in [360, 1000, 1440] {
    tab.resize(width, 800)
    (panel, last) = (tab.bounding_box(css(".targets")), tab.bounding_box(css(".trait:last-child")))
    expect last.y + last.height <= panel.y + panel.height
    expect not tab.overflows_horizontally(css("html"))
  }
}
