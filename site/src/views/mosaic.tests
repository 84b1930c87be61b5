import test_tabs { BrowserTab, css, open_tab, wait }
import ../pages { open_grid, open_on }
import ../rules/fixtures { even_shares, town_and_hills }

with test_tabs

test "the columns meet the population's edges once their trait is matched" {
  set_time_limit(2m)
  tab = open_tab("/")
  remote = css(`.tile[aria-label^="Remote villages, 60+"]`)
  expect tab.attribute(remote, "aria-label")
    == "Remote villages, 60+: 18 responses, ×1.00 on average, 3.8% of all the weight"
  tab.click("Match Region")
  expect tab.attribute(remote, "aria-label")
    == "Remote villages, 60+: 18 responses, ×2.88 on average, 10.8% of all the weight"
  for style in ["left: 82%", "width: 18%", "top: 40%", "height: 60%"] {
    expect (tab.attribute(remote, "style") else "").contains(style)
  }

  expect ["30%", "57%", "82%"].all(edge => tab.count(css(".target-edge[style*='{edge}']")) == 1)
}

test "tiles are colored by weight, and the rows are named beside the first column" {
  set_time_limit(2m)
  tab = open_tab("/")
  tab.click("Match Region")
  expect tab.count(css(".tile.more")) == 8
  expect tab.count(css(`.tile.more[aria-label^="Remote"][style*="--strength: 76%"]`)) == 4

  // Nine of the town's 206 are in its first row.
  expect tab.texts(css(`.row-names span[style*="top: 4.36"]`)) == ["25–39"]
}

fn count_dots(tab: BrowserTab, selector: Str) -> Int {
  var dots = 0
  for tile in 1..=tab.count(css(".tile")) {
    paths = ".tile:nth-of-type({tile}) path"
    for at in 1..=tab.count(css(paths)) {
      path = css("{paths}:nth-of-type({at}){selector}")
      if tab.count(path) == 1 {
        dots += (tab.attribute(path, "d") else "").bytes.count(byte => byte == 'M')
      }
    }
  }

  dots
}

// 313 of the 480 have safe water. A remote dot's size is the square root of 2.88 / 480.
test "each response has a dot, which shows its answer and its weight" {
  set_time_limit(2m)
  tab = open_tab("/")
  tab.click("Match Region")
  expect count_dots(tab, ".dot-solid") == 313 and count_dots(tab, ".dot-hollow") == 167
  expect count_dots(tab, ":not(.hole)[style*='--size: 0.0775']") == 30
  tab.type("What to estimate", "Minutes to water (average)")
  expect count_dots(tab, ".dot-solid") == 480
}

test "up to 2,000 responses get dots, and a line in the legend about them" {
  (town, has_dots) = each((1500, true), (1501, false))
  tab = open_on(town_and_hills(town, 500), even_shares)
  expect count_dots(tab, ".dot-solid") == if has_dots { 2000 } else { 0 }
  expect tab.is_visible("Each dot is a response, sized by weight") == has_dots
}

test "the mosaic can be split by any two traits, or by one" {
  tab = open_tab("/")
  tab.type("Columns", "Sex")
  tab.type("Rows", "Schooling")
  expect tab.texts(css(".column-names span")) == ["Women", "Men"]
  expect tab.texts(css(".row-names span")) == ["None", "Primary", "Secondary"]
  expect tab.count(css(".tile")) == 6
  tab.type("Rows", "Sex")
  expect tab.count(css(".tile")) == 2
}

// A test's clock doesn't count the browser's own work, so this asks what the style sheet is told.
test "tiles glide, unless there are too many for the browser to move" {
  set_time_limit(2m)
  (districts, ages, still) = each((10, 6, 0), (50, 10, 0), (51, 10, 1))
  tab = open_grid(districts, ages)
  expect tab.count(css(".tile")) == districts * ages
  expect tab.count(css(".picture.still")) == still
}

test "each of 14 columns has its whole name, clear of the others, on any screen" {
  set_time_limit(2m)
  tab = pages.open_districts()
  expect tab.texts(css(".column-names span")) == pages.districts
  for width in [360, 1280, 1600] {
    tab.resize(width, 800)
    expect not tab.overflows_horizontally(css("html, .frame"))
    boxes = tab.bounding_boxes(css(".column-names span"))
    for c, name in pages.districts {
      expect boxes[c].width >= 11.0 and boxes[c].height >= 4.0 * F64(name.size)
      if c > 0 { expect not boxes[c].overlaps(boxes[c - 1]) }
    }
  }
}

// The hills have 10% of the width, and their name gets 14%.
test "a line runs from each name to the middle of its column" {
  tab = open_on("Region\nHills" + "\nTown".repeat(9), "Region,Town,50\nRegion,Hills,50")
  expect tab.attribute(css(".leaders path"), "d") == "M43.00 0v1L45.00 8v2M93.00 0v1L95.00 8v2"
}

// Every name is whole, inside the frame, tall enough for its lines, and below the one before.
fn expect_readable_rows(tab: BrowserTab, lines: [Int]) {
  for width in [360, 1280, 1600] {
    tab.resize(width, 800)
    wait(1s)
    expect not tab.overflows_horizontally(css("html, .frame, .row-names span"))
    frame = tab.bounding_box(css(".frame"))
    var above = frame.y
    for r, box in tab.bounding_boxes(css(".row-names span")) {
      expect box.x >= frame.x and box.y >= above - 0.1 and box.height >= 14.0 * F64(lines[r])
      above = box.y + box.height
    }

    expect above <= frame.y + frame.height
  }
}

// Five districts have nobody aged 18–24.
test "each of 14 rows has its whole name, clear of the others, on any screen" {
  set_time_limit(2m)
  tab = pages.open_districts()
  expect not tab.has_text(css(".mosaic .legend"), "nobody in the first column")
  tab.type("Columns", "Age")
  tab.type("Rows", "District")
  if each(false, true) { tab.click("Skip to the end") }
  expect tab.texts(css(".row-names span")) == pages.districts
  expect tab.texts(css(".row-names .muted"))
    == ["Kabarole", "Kaberamaido", "Kamwenge", "Kapchorwa", "Kayunga"]
  expect tab.has_text(css(".mosaic .legend"), "nobody in the first column")
  expect_readable_rows(tab, [1; 14])
}

test "the mosaic grows to fit its rows' names" {
  set_time_limit(2m)
  names = List.filled_by(20, n => "Kaberamaido subcounty {n}")
  tab = open_on(
    "Sex,Area" + names.map(name => "\nWomen,{name}").join("") + "\nWomen,{names[0]}".repeat(80),
    "Sex,Women,100" + names.map(name => "\nArea,{name},5").join(""),
  )
  expect tab.texts(css(".row-names span")) == names
  expect_readable_rows(tab, [2; 20])
}

// The middle row has one line of the 23, and the other two share the rest.
test "a line runs from each row's name to the middle of its tile in the first column" {
  tab = open_on(
    "Sex,Age\nWomen,Young\nMen,Mid\nWomen,Old",
    "Sex,Women,50\nSex,Men,50\nAge,Young,30\nAge,Mid,30\nAge,Old,40",
  )
  expect tab.attribute(css(".row-leaders path"), "d")
    == "M0 23.913h1L8 25.000h2M0 76.087h1L8 75.000h2"
}

// Expects each weight that shows to be inside its tile, and returns how many there are.
fn count_whole_weights(tab: BrowserTab) -> Int {
  var shown = 0
  for at in 0..tab.count(css(".tile")) {
    label = css("#tile-{at} .weight")
    if not tab.is_visible(label) { continue }
    (box, tile) = (tab.bounding_box(label), tab.bounding_box(css("#tile-{at}")))
    expect box.x + box.width <= tile.x + tile.width and box.y + box.height <= tile.y + tile.height
    shown += 1
  }

  shown
}

test "a tile shows its weight whole or not at all, on any screen" {
  set_time_limit(2m)
  tab = pages.open_districts()
  tab.click("Skip to the end")
  counts = [360, 1280, 1600].map(width => {
    tab.resize(width, 800)
    wait(1s)
    count_whole_weights(tab)
  })

  // On a phone, even the widest of these columns is too narrow.
  expect 0 == counts[0] < counts[1] < counts[2] and counts[2] == tab.count(css(".weight"))
}

test "a longer weight needs a wider tile" {
  set_time_limit(2m)
  tab = open_on(
    "Region\nHills" + "\nTown".repeat(700) + "\nCoast".repeat(99),
    "Region,Town,68\nRegion,Hills,16\nRegion,Coast,16",
  )
  tab.click("Skip to the end")
  expect tab.texts(css(".weight")) == ["×0.78", "×128.00", "×1.29"]
  tab.resize(400, 800)
  wait(1s)
  expect count_whole_weights(tab) == 2 and tab.texts(css(".weight")) == ["×0.78", "×1.29"]
}
