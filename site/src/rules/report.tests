import ./fixtures {
  even_shares, sample_of, town_and_hills, village, village_responses, village_shares,
}
import ./plan { Plan }
import ./raking { Run }

fn exported(responses: Str, shares: Str, cap: plan.Cap? = none) -> List<Text> {
  run = Run(sample_of(responses, shares), cap, 1000)
  file = weights_csv(Survey.read(responses), Export(run, ""))
  expect file.starts_with("\u{feff}")
  file.lines().map(line => Text(line))
}

test "each response is written in its place, with one weight" {
  lines = exported(village_responses, village_shares)
  expect lines.size == 11
  expect lines[0] == "Region,Age,Water,Minutes,weight,effective_sample_size,converged"
  expect lines[5] == "Town,Old,yes,,0.440000,5.25,yes"
  expect lines[7] == "Town,Young,yes,10,1.178571,5.25,yes"
  expect lines[10] == "Hills,Young,no,60,3.642857,5.25,yes"
}

test "weights that didn't converge say so on every row" {
  expect exported(village_responses, village_shares, cap: 20)[1..]
    .all(line => line.ends_with(",no"))
}

test "a column that's already called weight is kept, and no cell can run as a formula" {
  expect exported("Region,Weight,Note\nTown,-70,=1+1", "Region,Town,100") == [
    "Region,Weight,Note,weight_2,effective_sample_size,converged",
    `"Town","-70","'=1+1","1.000000","1.00","yes"`,
  ]
}

fn note_on(run: Run, marks: List<Marked> = []) -> Text { method_note(Export(run, ""), [], marks) }

test "the note gives the plan, the verdict and the cost" {
  var merging = Plan {}
  merging.merge("Age", ["Old", "Young"])
  expect note_on(Run(sample_of(village_responses, village_shares, merging), 30, 1000))
    == [
      "We raked 10 responses to population shares for Region, Age.",
      "We merged Age: Young + Old.",
      "Weights were capped at ×3 the average.",
      "Raking converged after 1 step, with every share within 0.1 points of its target.",
      "Weights average 1, and run from 0.625000 to 2.500000.",
      "Kish's effective sample size is 6.40, a design effect of 1.56.",
    ].join(" ")
  expect note_on(Run(village(), 20, 1000)).contains("Raking did not converge")
}

test "the note lists the marks by column" {
  var chosen = Plan {}
  for (column, answer) in [("Minutes", "60"), ("Water", "no"), ("Minutes", "0")] {
    chosen.mark(Marked { column, answer })
  }

  expect note_on(Run(village(), none, 1000), marks: chosen.marks).contains(
    "In the column Minutes, we treated “0”, “60” as no answer. In the column Water, we treated “no” as no answer."
  )
}

// The file's name, its different rows, and the note.
data Handed { name: Text, rows: List<Text>, note: Text }

fn with_total(responses: Str, shares: Str, typed: Str, cap: plan.Cap? = none) -> Handed {
  export = Export(Run(sample_of(responses, shares), cap, 1000), typed)
  lines = weights_csv(Survey.read(responses), export).lines()
  Handed {
    name: file_name(export),
    rows: Set.of(lines[1..].map(line => Text(line))).keys(),
    note: method_note(export, [], []),
  }
}

test "with a total, the file has plain digits, and the note has the total, the sum and the range" {
  expect with_total(town_and_hills(3, 1), even_shares, "10,000") == Handed {
    name: "weights.csv",
    rows: ["Town,1667,3.00,yes", "Hills,5000,3.00,yes"],
    note: [
      "We raked 4 responses to population shares for Region.",
      "Raking converged after 1 step, with every share within 0.1 points of its target.",
      "Weights were scaled to a population total of 10,000 and rounded to whole numbers.",
      "They add up to 10,001, and run from 1,667 to 5,000.",
      "Kish's effective sample size is 3.00, a design effect of 1.33.",
    ].join(" "),
  }

  expect with_total(town_and_hills(4, 1), even_shares, "5,012").note.contains("add up to 5,014,")
  expect with_total(town_and_hills(4, 1), even_shares, "10,000,000,000").rows
    == ["Town,1250000000,3.20,yes", "Hills,5000000000,3.20,yes"]
}

test "those who gave no answer are rounded like the rest" {
  handed = with_total(fixtures.ageless_responses("NA"), village_shares, "60,000")
  expect handed.rows == [
    "Town,Young,5191,9.64,yes", "Town,Old,2432,9.64,yes",
    "Town,,3581,9.64,yes", "Town,NA,3581,9.64,yes",
    "Hills,Young,11408,9.64,yes", "Hills,Old,5345,9.64,yes", "Hills,,7871,9.64,yes",
  ]
  expect handed.note.contains("They add up to 60,000,")
}

test "the effective sample size and the design effect are those of the rounded weights" {
  handed = with_total(town_and_hills(3, 1), even_shares, "14", cap: 15)
  expect handed.name == "weights-not-converged.csv"
  expect handed.rows == ["Town,3,3.77,no", "Hills,5,3.77,no"]
  expect handed.note.contains("×1.5 the average, before rounding. Raking did not converge")
  expect handed.note.ends_with("is 3.77, a design effect of 1.06.")
  expect with_total(town_and_hills(3, 1), even_shares, "", cap: 15).note
    .ends_with("is 3.69, a design effect of 1.08.")
}

// The town gets three fifths of the weight.
test "weights that rounding takes off target aren't called converged" {
  handed = with_total(town_and_hills(3, 1), even_shares, "4")
  expect handed.name == "weights-not-converged.csv"
  expect handed.rows == ["Town,1,3.57,no", "Hills,2,3.57,no"]
  expect handed.note.contains("but rounding left at least one share more than 0.1 points from")
  expect not handed.note.contains("Raking converged")
}

// Every category is off by 6.25 points.
test "a tie for the worst miss goes to the trait that's matched first, and its first category" {
  (order, named) =
    each<(List<Text>, Text)>(([], "Region “Hills”"), (["Age", "Region"], "Age “Old”"))
  sample = sample_of(
    "Region,Age" + "\nTown,Old".repeat(7) + "\nHills,Young".repeat(3),
    "Region,Hills,50\nRegion,Town,50\nAge,Old,50\nAge,Young,50",
    Plan { order },
  )
  :missed_by_rounding(worst) =
    Export(Run(sample, none, 1000), "20").verdict else panic("rounding misses")
  expect miss_sentence(sample, worst) == "At worst, {named} misses by 6.25 points."
}

test "a run that didn't converge stays marked so, even if rounding puts it on target" {
  expect with_total(town_and_hills(3, 1), even_shares, "6", cap: 19).rows
    == ["Town,1,3.00,no", "Hills,3,3.00,no"]
}
