// What's exported: the responses with their final weights, and a note of how those were made.
import csv
import ./fit
import ./formats
import ./misses
import ./notices
import ./plan { Marked }
import ./population { Margin }
import ./raking { Run }
import ./rounding { Total, suits }
import ./sums
import ./survey { Survey }
import ./tolerance { meets_targets }
import ./weights

const usual_headings: List<Text> = ["weight", "effective_sample_size", "converged"]

pub fn weights_csv(responses: Survey, run: Run, total: Total? = none) -> Text {
  require suits(run, total)

  var out = csv.Writer.for_people(',')
  for row in weights_table(responses, run, total) { out.write_row(row) }

  // Excel needs this mark to read the file as UTF-8.
  "\u{feff}{out.take_text()}"
}

// The effective sample size and the verdict go on every row, so that the file stays a plain table
// and neither can be parted from the weights.
fn weights_table(responses: Survey, run: Run, total: Total?) -> List<List<Text>> {
  require suits(run, total)
  require responses.rows.size == run.sample.size()
  claim result.size == responses.rows.size + 1
  claim result[0].size == responses.columns.size + 3
    and result[0][..responses.columns.size] == responses.columns

  // Each response is in its own place, with its own cells and its group's last weight.
  claim if total is none {
    every at, row in responses.rows {
      result[at + 1]
        == row + [
          weights.written(run.final_weights()[run.sample.group_of[at]]),
          fit.effective_size(run.sample, run.final_weights()).to_fixed(2),
          if run.ends_on_target() { "yes" } else { "no" },
        ]
    }
  }

  // With a total, that weight is rounded, and the other two cells are about the rounded weights.
  claim if total is not none {
    rounded = rounding.final_weights(run, total)
    every at, row in responses.rows {
      result[at + 1]
        == row + [
          "{rounded[run.sample.group_of[at]]}",
          fit.effective_size(run.sample, rounded).to_fixed(2),
          if rounding.is_converged(run, total) { "yes" } else { "no" },
        ]
    }
  }

  final = rounding.final_weights(run, total)
  effective_size = fit.effective_size(run.sample, final).to_fixed(2)
  verdict: Text = if rounding.is_converged(run, total) { "yes" } else { "no" }
  added = usual_headings.map(name => unused_heading(responses, name))
  var rows: List<List<Text>> = [responses.columns + added]
  for at, weight in weights.of_responses(run.sample, final) {
    written = if total is none { weights.written(weight) } else { "{weight}" }
    rows.push(responses.rows[at] + [written, effective_size, verdict])
  }

  rows
}

// The responses may have a weight already, as they do if they were exported from here.
fn unused_heading(responses: Survey, name: Str) -> Text {
  var heading: Text = name, number = 1
  while responses.find_column(heading) is not none {
    number += 1
    heading = "{name}_{number}"
  }

  heading
}

// The usual heading and the new one, for each added column that can't have its usual one.
pub fn renamed_columns(responses: Survey) -> List<(Text, Text)> {
  usual_headings.map(name => (name, unused_heading(responses, name))).filter(it => it.0 != it.1)
}

pub fn file_name(run: Run, total: Total? = none) -> Text {
  require suits(run, total)
  spec is_on_target = meets_targets(run.sample, rounding.final_weights(run, total), run.tolerance)
  claim result
    == if run.ends_on_target() and is_on_target {
      "weights.csv"
    } else {
      "weights-not-converged.csv"
    }

  if rounding.is_converged(run, total) { "weights.csv" } else { "weights-not-converged.csv" }
}

// A paragraph for the methods section of a report.
pub fn method_note(run: Run, margins: [Margin], marks: [Marked], total: Total? = none) -> Text {
  require suits(run, total)

  method_sentences(run, margins, marks, total).join(" ")
}

fn method_sentences(run: Run, margins: [Margin], marks: [Marked], total: Total?) -> List<Text> {
  require suits(run, total)
  claim result.any(it => it.starts_with("Raking converged")) == rounding.is_converged(run, total)
  claim result.any(it => it.starts_with("Raking did not converge")) == not run.ends_on_target()

  setup_sentences(run, margins, total)
    + mark_sentences(marks)
    + unanswered_sentences(run)
    + [verdict_sentence(run, total)]
    + cost_sentences(run, total)
}

fn setup_sentences(run: Run, margins: [Margin], total: Total?) -> List<Text> {
  claim every sentence in result { not sentence.starts_with("Raking") }

  size = run.sample.size()
  names = run.sample.traits.map(scheme => scheme.name).join(", ")
  var sentences: List<Text> = [
    "We raked {size.with_noun("response", "responses")} to population shares for {names}.",
  ]
  sentences.append(notices.about_scaling(margins))
  merged = run.sample.merged_categories()
  if not merged.is_empty() { sentences.push("We merged {merged.join("; ")}.") }
  if run.cap is some(cap) {
    // Rounding can take a weight over the cap.
    proviso = if total is none { "" } else { ", before rounding" }
    sentences.push("Weights were capped at {plan.cap_text(cap)} the average{proviso}.")
  }

  sentences
}

fn mark_sentences(marks: [Marked]) -> List<Text> {
  claim every sentence in result { not sentence.starts_with("Raking") }

  var sentences = List<Text>()
  for column, own in marks.group_by(marked => marked.column) {
    answers = own.map(marked => "“{marked.answer}”").join(", ")
    sentences.push("In the column {column}, we treated {answers} as no answer.")
  }

  sentences
}

fn unanswered_sentences(run: Run) -> List<Text> {
  claim every sentence in result { not sentence.starts_with("Raking") }

  var sentences = List<Text>()
  for t, scheme in run.sample.traits {
    count = run.sample.unanswered(t)
    if count == 0 { continue }
    sentences.push(
      "Of the respondents, {count.with_commas()} gave no answer to {scheme.name}, so its targets apply to those who answered."
    )
  }

  sentences
}

fn cost_sentences(run: Run, total: Total?) -> List<Text> {
  require suits(run, total)
  claim every sentence in result { not sentence.starts_with("Raking") }

  size = run.sample.size()
  final = rounding.final_weights(run, total)
  lightest = final.min() else panic("a sample has a group")
  heaviest = final.max() else panic("a sample has a group")
  range = if total is some(people) {
    sum = sums.total(run.sample, final)
    "Weights were scaled to a population total of {people.with_commas()} and rounded to whole numbers. They add up to {sum.with_commas()}, and run from {lightest.with_commas()} to {heaviest.with_commas()}."
  } else {
    "Weights average 1, and run from {weights.written(lightest)} to {weights.written(heaviest)}."
  }

  effective_size = fit.effective_size(run.sample, final)
  [
    range,
    "Kish's effective sample size is {effective_size.to_fixed(2)}, a design effect of {(F64(size) / effective_size).to_fixed(2)}.",
  ]
}

fn verdict_sentence(run: Run, total: Total?) -> Text {
  require suits(run, total)
  claim result.starts_with(
    if not run.ends_on_target() {
      "Raking did not converge"
    } else if rounding.is_converged(run, total) {
      "Raking converged"
    } else {
      "Raking met"
    }
  )

  steps = run.last_step().with_noun("step", "steps")
  tolerance = formats.tolerance_text(run.tolerance)
  if rounding.is_converged(run, total) {
    "Raking converged after {steps}, with every share within {tolerance} of its target."
  } else if run.is_converged_at(run.last_step()) {
    "Raking met every target after {steps}, but rounding left at least one share more than {tolerance} from its target, so these weights are marked as not converged. {miss_sentence(run, total)}"
  } else {
    "Raking did not converge: after {steps}, at least one share was more than {tolerance} from its target."
  }
}

// Names the target that the exported weights miss most.
pub fn miss_sentence(run: Run, total: Total?) -> Text {
  require suits(run, total)

  worst = misses.furthest_off(run.sample, rounding.final_weights(run, total))
  scheme = run.sample.traits[worst.t]
  points = "{worst.hundredths / 100}.{(worst.hundredths % 100).zero_pad(2)}"
  "At worst, {scheme.name} “{scheme.categories[worst.c].name()}” misses by {points} points."
}
