// What's exported: the responses with their final weights, and a note of how those were made.
import csv
import ./fit
import ./plan
import ./raking { Run }
import ./story
import ./survey { Survey }
import ./weights

// The effective sample size and the verdict go on every row, so that the file stays a plain table
// and neither can be parted from the weights.
pub fn weights_csv(responses: Survey, run: Run) -> Text {
  require responses.rows.size == run.sample.size()

  effective_size = fit.effective_size(run.sample, run.final_weights()).to_fixed(2)
  verdict: Text = if run.is_converged_at(run.last_step()) { "yes" } else { "no" }
  added =
    ["weight", "effective_sample_size", "converged"].map(name => unused_heading(responses, name))
  var out = csv.Writer.for_people(',')
  out.write_row(responses.columns + added)
  for at, weight in weights.of_responses(run.sample, run.final_weights()) {
    out.write_row(responses.rows[at] + [weights.written(weight), effective_size, verdict])
  }

  // Excel needs this mark to read the file as UTF-8.
  "\u{feff}{out.take_text()}"
}

// The responses may have a weight already, as they do if they were exported from here.
fn unused_heading(responses: Survey, name: Str) -> Text {
  var heading: Text = name, number = 1
  while responses.find_column(heading) is not none {
    number += 1
    heading = "{name}_{number}"
  }

  heading
}

pub fn file_name(run: Run) -> Text {
  if run.is_converged_at(run.last_step()) { "weights.csv" } else { "weights-not-converged.csv" }
}

// A paragraph for the methods section of a report.
pub fn method_note(run: Run) -> Text {
  size = run.sample.size()
  names = run.sample.traits.map(scheme => scheme.name).join(", ")
  var sentences: List<Text> = [
    "We raked {size.with_noun("response", "responses")} to population shares for {names}.",
  ]
  merged = story.merged_categories(run)
  if not merged.is_empty() { sentences.push("We merged {merged.join("; ")}.") }
  if run.cap is some(cap) {
    sentences.push("Weights were capped at {plan.cap_text(cap)} the average.")
  }

  sentences.push(verdict_sentence(run))

  final = run.final_weights()
  lightest = final.min() else panic("a sample has a group")
  heaviest = final.max() else panic("a sample has a group")
  effective_size = fit.effective_size(run.sample, final)
  sentences.push(
    "Weights average 1, and run from {weights.written(lightest)} to {weights.written(heaviest)}."
  )
  sentences.push(
    "Kish's effective sample size is {effective_size.to_fixed(2)}, a design effect of {(F64(size) / effective_size).to_fixed(2)}."
  )
  sentences.join(" ")
}

fn verdict_sentence(run: Run) -> Text {
  steps = run.last_step().with_noun("step", "steps")
  tolerance = story.tolerance_text(run.tolerance)
  if run.is_converged_at(run.last_step()) {
    "Raking converged after {steps}, with every share within {tolerance} of its target."
  } else {
    "Raking did not converge: after {steps}, at least one share was more than {tolerance} from its target."
  }
}
