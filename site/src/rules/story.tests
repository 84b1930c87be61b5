import ./fixtures { sample_of, twins, village }
import ./plan
import ./weights

fn told(run: Run, step: Size? = none) -> Text {
  said = caption(run, fit.of_run(run), step else run.last_step())
  "{said.title}. {said.detail}"
}

test "each step says what it scaled and what that disturbed" {
  run = Run(village(), none, 1000)
  expect told(run, step: 0).starts_with(
    "Everyone counts once. The sample has too few in Region “Hills” (20.0%, target 50.0%), and too many in Region “Town” (80.0%, target 50.0%)."
  )
  expect told(run, step: 1)
    == "Matched Region. The weights of “Hills” were multiplied by 2.50, and those of “Town” were multiplied by 0.63. Age is still 22.5 points off."
  expect told(run, step: 2)
    == "Matched Age. The weights of “Young” were multiplied by 1.60, and those of “Old” were multiplied by 0.64. That knocked Region off again, by 6.0 points."
  expect told(run) == "Settled after 6 steps. Every target is within 0.1 points, all at once."
}

test "weights are never said to have been multiplied by zero" {
  shares = "Region,Town,0.1\nRegion,Hills,99.9\nAge,Young,60\nAge,Old,40"
  run = Run(sample_of(fixtures.village_responses, shares), none, 1000)
  expect told(run, step: 1).contains("those of “Town” were multiplied by less than 0.01.")
}

test "a cap that's too low is blamed, with the least that could work" {
  run = Run(village(), 20, 1000)
  expect told(run, step: 1).starts_with("Couldn't match Region.")
  expect told(run).starts_with("Stuck after")
  expect told(run).contains("“Town” is 60.0% of the weight, but 50.0% of the population.")
  expect told(run).ends_with("“Hills” alone needs a cap of at least 2.5.")
}

// One response in 1,000 has to hold 0.55% of the weight to come within half a point of 1.05%.
test "the cap that's asked for allows for the tolerance" {
  responses = "Region\nIsles" + "\nTown".repeat(999)
  sample = sample_of(responses, "Region,Town,98.95\nRegion,Isles,1.05")
  expect Run(sample, 60, 5000).ending == :converged
  expect told(Run(sample, 30, 5000)).ends_with("“Isles” alone needs a cap of at least 5.5.")
}

type Few = Int where 1 <= it <= 10
type Permille = Int where 1 <= it <= 200

// With one trait, only the cap can keep a run from converging.
test "just under the cap that's asked for a run doesn't converge, and just over it does" (
  few: Few,
  target: Permille,
  tolerance: plan.Tolerance,
) {
  responses = "Region" + "\nIsles".repeat(few) + "\nTown".repeat(200 - few)
  sample = sample_of(responses, "Region,Isles,{target}\nRegion,Town,{1000 - target}")
  (_, asked) = told(Run(sample, 10, tolerance)).cut_text("a cap of at least ")
  written = asked else return
  tenths = written.replace(".", "").to_int() else panic("a cap is a number")
  expect Run(sample, tenths - 1, tolerance).ending != :converged
  expect Run(sample, tenths + 1, tolerance).ending == :converged
}

test "conflicting targets aren't blamed on a cap that isn't there" {
  run = Run(sample_of("Region,Age\nTown,Old\nHills,Young", fixtures.village_shares), none, 1000)
  expect told(run).ends_with("The targets may conflict in this sample. Try merging categories.")
}

test "two traits that nearly coincide settle, though they take 84 rounds" {
  run = Run(twins([498, 2, 2, 498], 490), none, 1000)
  expect told(run).starts_with("Settled after 167 steps.")
  expect run.final_weights().map(weight => weights.multiple(weight).to_fixed(3))
    == ["0.985", "4.711", "0.210", "1.003"]
  expect fit.effective_size(run.sample, run.final_weights()).to_fixed(2) == "971.91"
}

test "a run that's still improving after 300 rounds says so, and blames no conflict" {
  run = Run(twins([999, 1, 1, 999], 498), none, 100)
  expect run.last_step() == 600 and verdict_at(run, 600) == :failed
  expect told(run).starts_with("Still improving after 300 rounds.")
  expect told(run).ends_with("Try a looser tolerance, or merging categories.")
  expect not told(run).contains("conflict")
}

test "a miss that one decimal would hide is given with two" {
  said = told(Run(twins([999, 1, 1, 999], 498), none, 100))
  expect said.contains("“North” is 49.96% of the weight, but 50.00% of the population.")
    or said.contains("“South” is 50.04% of the weight, but 50.00% of the population.")
}

test "a run that has stopped improving gives up after 60 rounds" {
  run = Run(twins([100, 0, 10, 90], 450), none, 1000)
  expect run.last_step() == 120
  expect told(run).starts_with("Still unsettled after 60 rounds.")
  expect told(run).ends_with("The targets may conflict in this sample. Try merging categories.")
}

type Crossed = Int where 0 <= it <= 3
type Hill = Int where 470 <= it <= 530

// Rakes the four groups of `twins` in plain floats, and returns how the last caption begins.
fn plain_ending(counts: [Int], hill: Int, tolerance: Int) -> Text {
  (firsts, targets) = ([[0, 1], [0, 2]], [0.5, F64(hill) / 1000.0])
  var by_group = [1.0; 4], misses = List<F64>()
  for step in 0..=600 {
    kept = List.filled_by(4, g => F64(counts[g]) * max((by_group[g] * 1e6).round(), 1.0))
    miss = [0, 1].map(t => (firsts[t].sum(g => kept[g]) / kept.sum() - targets[t]).abs()).max()
    misses.push(miss else panic("there are two traits"))
    if misses[step] <= F64(tolerance) / 1e6 + 1e-15 {
      return if step == 0 { "Already on target" } else { "Settled after {step} step" }
    }

    if step >= 120 and step % 20 == 0 and misses[step] > 0.99 * misses[step - 20] {
      return "Still unsettled after {step / 2} rounds"
    }

    t = step % 2
    held = firsts[t].sum(g => F64(counts[g]) * by_group[g]) / F64(counts.sum())
    for g in 0..4 {
      by_group[g] *= if firsts[t].has(g) {
        targets[t] / held
      } else {
        (1.0 - targets[t]) / (1.0 - held)
      }
    }
  }

  "Still improving after 300 rounds"
}

test "however nearly two traits coincide, a run ends when and how a plain model's does" (
  north_coast: Crossed,
  south_hill: Crossed,
  hill: Hill,
  tolerance: plan.Tolerance,
  is_large: Bool,
) {
  alike = if is_large { 600 } else { 150 }
  counts = [alike, north_coast, south_hill + 1, alike]
  said = told(Run(twins(counts, hill), none, tolerance))
  expect said.starts_with(plain_ending(counts, hill, tolerance))
  expect said.contains("conflict") == said.starts_with("Still unsettled")
}

type Nudge = Int where 1 <= it <= 20

// A cap of 1 keeps both regions at half of the weight, a little way from their targets.
test "a caption's share and target never read alike, and get a second decimal only if they need it" (
  nudge: Nudge,
  is_last: Bool,
) {
  (town, hills) = (500_000 + nudge * 110, 500_000 - nudge * 110)
  sample = sample_of("Region\nTown\nHills", "Region,Town,{town}\nRegion,Hills,{hills}")
  said = told(Run(sample, 10, 100), step: if is_last { none } else { 0 })
  figures = said.words().list().filter(word => word.has('%')).map(word => word.replace("(", ""))
  (share, target) = (figures[0].cut('%').0, figures[1].cut('%').0)
  expect share == if nudge < 5 { "50.00" } else { "50.0" }
  expect target != share and target.size == share.size
}
