// What came of one plan, kept so that it can be compared with the others.
import ./answers { Answers }
import ./estimate
import ./fit
import ./formats
import ./notation { Notation }
import ./plan { Plan }
import ./raking { Run }
import ./story { Verdict }
import ./survey { Survey }
import ./weights { Weight }

// The weights are kept by response, so that a trial can estimate an outcome that's chosen later.
pub data Trial {
  plan: Plan,
  description: Text,
  verdict: Verdict,
  effective_size: F64,
  by_response: List<Weight>,
}

pub fn Trial.of(chosen: Plan, run: Run) -> Trial {
  claim result.plan == chosen
  claim result.verdict.label == if run.ends_on_target() { "Converged" } else { "Did not converge" }
  claim result.by_response == run.sample.group_of.map(group => run.final_weights()[group])

  Trial {
    plan: chosen,
    description: describe(chosen, run),
    verdict: story.verdict_at(run, run.last_step()),
    effective_size: fit.effective_size(run.sample, run.final_weights()),
    by_response: weights.of_responses(run.sample, run.final_weights()),
  }
}

// What the headline comes to under this trial's own weights and marks, and how to write it. There's
// none if those marks take in the answer that's being estimated, or leave nothing to average.
pub fn Trial.estimate(self, headline: Answers, survey: Survey) -> (F64, Notation)? {
  own = try headline.under(@plan.marks, survey)
  (try estimate.average(@by_response, own.values), headline.notation.for_tried_plan(own.notation))
}

// Lists the ways in which a plan differs from plain raking.
fn describe(chosen: Plan, run: Run) -> Text {
  var parts = List<Text>()
  if chosen.cap is some(cap) { parts.push("Capped at {plan.cap_text(cap)}") }
  parts.append(run.sample.merged_categories().map(name => "Merged {name}"))
  parts.append(chosen.marks.map(marked => "Marked {marked.label()}"))
  if chosen.tolerance != (Plan {}).tolerance {
    parts.push("Within {formats.tolerance_text(chosen.tolerance)}")
  }

  if chosen.order.size > 1 { parts.push(chosen.order.join(" → ")) }
  if parts.is_empty() { "Plain raking" } else { parts.join(" · ") }
}
