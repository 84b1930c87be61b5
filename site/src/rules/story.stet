// Says in words what a step did, and whether the run has converged by then.
import ./fit { CategoryFit, TraitFit }
import ./formats { points_text, share_text, times_text, tolerance_text }
import ./raking { Run }
import ./tolerance { meets_targets }

pub data Caption { title: Text, detail: Text }

pub table Verdict | label: Str {
  converged       | "Converged"
  not_yet         | "Not converged yet"
  failed          | "Did not converge"
}

pub fn verdict_at(run: Run, step: Size) -> Verdict {
  require step < run.steps.size
  claim (result.label == "Converged")
    == meets_targets(run.sample, run.steps[step].weights, run.tolerance)
  claim (result.label == "Not converged yet") == (step < run.steps.size - 1)

  if run.is_converged_at(step) { return :converged }
  if step == run.last_step() { :failed } else { :not_yet }
}

pub fn caption(run: Run, fits: [List<TraitFit>], step: Size) -> Caption {
  require step < run.steps.size
  claim says_settled(result.title)
    == meets_targets(run.sample, run.steps[step].weights, run.tolerance)
  claim if result.title.starts_with("Matched") {
    step > 0 and fits[step][run.trait_at(step)].is_within()
  }

  if step == run.last_step() { return ending(run, fits[step]) }
  if step == 0 {
    return Caption { title: "Everyone counts once", detail: imbalance(fits[0]) }
  }

  t = run.trait_at(step)
  (before, after) = (fits[step - 1], fits[step])
  Caption {
    title: if after[t].is_within() {
      "Matched {after[t].name}"
    } else {
      "Couldn't match {after[t].name}"
    },
    detail: "{correction(before[t], after[t])} {side_effect(before, after, t)}".trim(),
  }
}

spec fn says_settled(title: Str) -> Bool {
  title == "Already on target" or title.starts_with("Settled")
}

fn imbalance(fits: [TraitFit]) -> Text {
  named = fits.flat_map(it => it.categories.map(category => (it.name, category)))
  (scarce_trait, scarce) = named.min_by(it => it.1.gap()) else panic("a run has a trait")
  (common_trait, common) = named.max_by(it => it.1.gap()) else panic("a run has a trait")
  "The sample has too few in {against_target(scarce_trait, scarce)}, and too many in {against_target(common_trait, common)}."
}

fn against_target(trait_name: Str, category: CategoryFit) -> Text {
  (share, target) = share_and_target(category)
  "{trait_name} “{category.name}” ({share}, target {target})"
}

// Both get a second decimal if they'd otherwise read alike.
fn share_and_target(category: CategoryFit) -> (Text, Text) {
  (share, target) = (share_text(category.share), share_text(category.target))
  if share != target { return (share, target) }
  ("{category.share.to_fixed(2)}%", "{category.target.to_fixed(2)}%")
}

fn about_worst_miss(fits: [TraitFit]) -> Text {
  worst_trait = fits.max_by(it => it.gap()) else panic("a run has a trait")
  category = worst_trait.worst()
  (share, target) = share_and_target(category)
  "{worst_trait.name} is furthest off: “{category.name}” is {share} of the weight, but {target} of the population."
}

fn correction(before: TraitFit, after: TraitFit) -> Text {
  changes = List.filled_by(after.categories.size, c => {
    (after.categories[c].name, after.categories[c].share / before.categories[c].share)
  })

  (raised, most) = changes.max_by(change => change.1) else panic("a trait has a category")
  (lowered, least) = changes.min_by(change => change.1) else panic("a trait has a category")
  if times_text(most) == times_text(least) { return "Its weights hardly had to move." }
  "The weights of “{raised}” were {multiplied(most)}, and those of “{lowered}” were {multiplied(least)}."
}

fn multiplied(factor: F64) -> Text {
  if factor < 0.005 { "multiplied by less than 0.01" } else { "multiplied by {factor.to_fixed(2)}" }
}

// The trait that was matched last matters most. If that's unharmed, another may not be.
fn side_effect(before: [TraitFit], after: [TraitFit], matched: Size) -> Text {
  others = List.filled_by(after.size - 1, back => (matched - 1 - back).floor_mod(after.size))
  if others.first_where(t => before[t].is_within() and not after[t].is_within()) is some(t) {
    return "That knocked {after[t].name} off again, by {points_text(after[t].gap())} points."
  }

  t = others.filter(t => not after[t].is_within()).max_by(t => after[t].gap()) else return ""
  "{after[t].name} is still {points_text(after[t].gap())} points off."
}

fn ending(run: Run, fits: [TraitFit]) -> Caption {
  steps = run.last_step().with_noun("step", "steps")
  if run.is_converged_at(run.last_step()) {
    return Caption {
      title: if run.last_step() == 0 { "Already on target" } else { "Settled after {steps}" },
      detail: "Every target is within {tolerance_text(run.tolerance)}, all at once.",
    }
  }

  rounds = run.round_at(run.last_step())
  Caption {
    title: match run.ending {
      :stalled => "Stuck after {steps}"
      :still_improving => "Still improving after {rounds} rounds"
      else => "Still unsettled after {rounds} rounds"
    },
    detail: "{about_worst_miss(fits)} {advice(run, fits)}",
  }
}

fn advice(run: Run, fits: [TraitFit]) -> Text {
  if run.ending == :still_improving { return "Try a looser tolerance, or merging categories." }
  cap = run.cap else return "The targets may conflict in this sample. Try merging categories."
  needs = fits.flat_map(own => own.categories.map(it => (it.name, least_cap(run, own, it))))
  (neediest, needed) = needs.max_by(it => it.1) else panic("a run has a trait")
  if needed * 10.0 <= F64(cap) { return "Try a higher cap, or merging categories." }
  "“{neediest}” alone needs a cap of at least {((needed * 10.0 - 1e-9).ceil() / 10.0).to_fixed(1)}."
}

// The weight that each of a category's responses needs, to bring it within tolerance of its target.
fn least_cap(run: Run, own: TraitFit, category: CategoryFit) -> F64 {
  least_share = (category.target - fit.percent(run.tolerance)) / 100.0
  least_share * own.answering / F64(category.respondents)
}
