import test_tabs { css }
import ../pages { open_village }

with test_tabs

test "the final weights are listed and drawn, whichever step is on show" {
  tab = open_village()
  expect tab.texts(css(".summary"))
    == ["After the last step, the heaviest 1 of 10 responses holds 36.4% of the weight."]
  expect tab.texts(css(".groups td")).filter(cell => not cell.is_empty()) == [
    "Hills · Young", "1", "×3.64", "36.4%",
    "Hills · Old", "1", "×1.36", "13.6%",
    "Town · Young", "2", "×1.18", "23.6%",
    "Town · Old", "6", "×0.44", "26.4%",
  ]
  expect tab.attribute(css(".above"), "points")
    == "0,0 0,-3.643 1,-3.643 1,-1.36 2,-1.36 2,-1.179 4,-1.179 4,0"
  expect tab.attribute(css(".below"), "points") == "4,0 4,-0.44 10,-0.44 10,0"
}

test "a cap is marked only if some weight reaches it" {
  set_time_limit(2m)
  tab = open_village()
  tab.click("Cap at ×4")
  expect tab.texts(css(".level")) == ["Largest ×3.64", "Average ×1"]
  expect tab.texts(css(`.level[style*="bottom: 27.45"]`)) == ["Average ×1"]
  tab.click("Cap at ×3")
  expect tab.texts(css(".level")) == ["Capped at ×3", "Average ×1"]
}
