fn shares(text: Str) -> List<Int> {
  read(text).flat_map(margin => margin.targets.map(target => Int(target.share)))
}

fn complaint(text: Str) -> Text {
  _ = read(text) catch problem { return problem.message }
  "none"
}

test "traits keep the order in which they first appear" {
  margins = read("trait,category,share\nRegion,Town,70\nAge,Young,60\nregion,Hills,30\nAge,Old,40")
  expect margins.map(margin => margin.name) == ["Region", "Age"]
  expect margins[0].targets.map(target => target.category) == ["Town", "Hills"]
}

test "percentages, proportions and head counts give the same shares" {
  (town, hills) = each(("75", "25"), ("75%", "25%"), ("0.75", ".25"), ("7,500", "2,500"))
  expect shares("Region\tTown\t{town}\nRegion\tHills\t{hills}") == [750_000, 250_000]
}

expect shares("A,x,33\nA,y,33\nA,z,33") == [333_333, 333_333, 333_333]
expect shares("A,x,90000000\nA,y,1\nA,z,0") == [1_000_000, 1, 0]

expect complaint("A,x,60\nA,y,27") == "The shares for A add up to 87, and not to 100 or 1."
expect complaint("A,x,600\nA,y,40") == "The shares for A add up to 640, and not to 100 or 1."
expect complaint("A,x,0") == "The shares for A add up to 0, and not to 100 or 1."
expect complaint("A,x,50\nA,X,50") == "Line 2 lists A: X again."
expect complaint("A,x,50\nA,y") == "Line 2 needs a trait, a category and a share."
expect complaint("A,x,50\nA,y,half") == "Line 2 has “half” in place of a number."
expect complaint("A,x,5o\nA,y,50") == "Line 1 has “5o” in place of a number."
expect complaint("A,x,110\nA,y,-10") == "Line 2 has a share below zero."

expect complaint("trait,category,share")
  == "Paste a row for each category, such as “Region, Town, 35”."
