import ./fixtures { Style }

fn shares(text: Str) -> List<Int> {
  read(text).margins.flat_map(margin => margin.targets.map(target => Int(target.share)))
}

fn complaint(text: Str) -> Text {
  _ = read(text) catch problem { return problem.message }
  "none"
}

test "traits keep the order in which they first appear" {
  margins =
    read("trait,category,share\nRegion,Town,70\nAge,Young,60\nregion,Hills,30\nAge,Old,40").margins
  expect margins.map(margin => margin.name) == ["Region", "Age"]
  expect margins[0].targets.map(target => target.category) == ["Town", "Hills"]
}

test "percentages, proportions and head counts give the same shares" {
  (town, hills) = each(("75", "25"), ("75%", "25%"), ("0.75", ".25"), ("7,500", "2,500"))
  expect shares("Region\tTown\t{town}\nRegion\tHills\t{hills}") == [750_000, 250_000]
}

expect shares("A,x,33\nA,y,33\nA,z,33") == [333_333, 333_333, 333_333]
expect shares("A,x,90000000\nA,y,1\nA,z,0") == [1_000_000, 1, 0]

expect complaint("A,x,60\nA,y,27") == "The shares for A add up to 87, and not to 100 or 1."
expect complaint("A,x,600\nA,y,40") == "The shares for A add up to 640, and not to 100 or 1."
expect complaint("A,x,0") == "The shares for A add up to 0, and not to 100 or 1."
expect complaint("A,x,50\nA,X,50") == "Line 2 lists A: X again."
expect complaint("A,x,50\nA,y") == "Line 2 needs a trait, a category and a share."
expect complaint("A,x,50\nA,y,half") == "Line 2 has “half” in place of a number."
expect complaint("A,x,5o\nA,y,50") == "Line 1 has “5o” in place of a number."
expect complaint("A,x,110\nA,y,-10") == "Line 2 has a share below zero."

expect complaint("trait,category,share")
  == "Paste a row for each category, such as “Region, Town, 35”."

// The others add up to within 2% of 100, so nothing else would notice that the row had gone.
test "a first target whose share can't be read isn't taken for headings" {
  share = each("<1", "~1", "n/a")
  expect complaint("Region,Isles,{share}\nregion,Town,60\nregion,Hills,39.5")
    == "Line 1 has “{share}” in place of a number."
}

type Pick = Int where 0 <= it <= 2

test "each row becomes one target of its own trait, however the traits are interleaved" (
  picks: List<(Pick, u8)>,
  has_headings: Bool,
) {
  var text: Text = if has_headings { "Trait,Category,People\n" } else { "" }
  listed = [(Pick(0), u8(0))] + picks
  for at, (t, people) in listed {
    text.add("{if at % 2 == 0 { "T" } else { "t" }}{t},c{at},{1000 + Int(people) * 50}\n")
  }

  margins = read(text).margins
  expect margins.map(margin => margin.name[1..].to_int())
    == Set.of(listed.map(it => Int(it.0))).keys().map(t => some(t))
  for margin in margins {
    own = List.filled_by(listed.size, at => at).filter(at => "{listed[at].0}" == margin.name[1..])
    all = own.sum(at => 1000 + Int(listed[at].1) * 50)
    expect margin.targets.map(target => target.category) == own.map(at => "c{at}")
    for place, at in own {
      exact = 1e6 * F64(1000 + Int(listed[at].1) * 50) / F64(all)
      expect F64(margin.targets[place].share).is_near(exact, 0.500001)
    }
  }
}

test "percentages with a decimal comma aren't taken for head counts" {
  expect shares("A;x;25%\nA;y;37,125%\nA;z;37,875%") == [250_000, 371_250, 378_750]
}

test "shares that could mean two things are refused" {
  text = each(
    "A;x;25\nA;y;37,125\nA;z;37,875",
    "A;x;5.200\nA;y;3.100\nA;z;90",
    "A;x;45.000\nA;y;12.000\nA;z;950",
    "A,x,3000%\nA,y,70%",
  )
  expect read(text) fails Unreadable { .. }
}

// Expects the targets to be in proportion to `amounts`, and returns false if they're refused.
fn is_read_as(cells: [Text], amounts: [Int]) -> Bool {
  rows = List.filled_by(cells.size, c => "A\tc{c}\t{cells[c]}")
  known = read(rows.join("\n")) catch _ { return false }
  for c, target in known.margins[0].targets {
    expect F64(target.share).is_near(1e6 * F64(amounts[c]) / F64(amounts.sum()), 1.0)
  }

  true
}

type Eighths = Int where 0 <= it <= 400

// Eighths of a point have anything from no decimals to three.
test "in any style, percentages are never misread, and with a % sign never refused" (
  style: Style,
  first: Eighths,
  second: Eighths,
) {
  thousandths = [first * 125, second * 125, (800 - first - second) * 125]
  expect is_read_as(thousandths.map(n => "{style.write(n)}%"), thousandths)
  cells = thousandths.map(n => style.write(n))
  expect is_read_as(cells, thousandths) or thousandths.all(n => n % 1000 == 0 or n % 10 != 0)
}

// They may be refused if they have dots, or would add up as shares too.
test "in any style, head counts are never misread" (style: Style, hundreds: List<u8>, few: u8) {
  counts = hundreds.map(n => Int(n) * 100) + [1000, Int(few)]
  as_decimals = counts.sum(n => if n < 1000 { n * 1000 } else { n })
  could_be_shares = (as_decimals - 100_000).abs() <= 2000 or (as_decimals - 1000).abs() <= 20
  expect is_read_as(counts.map(n => style.write(n * 1000)), counts)
    or style == :german
    or (style.grouping == "," and could_be_shares)
}
