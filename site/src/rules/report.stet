// What's exported: the responses with their final weights, and a note of how those were made.
import csv
import ./exporting { Export }
import ./fit
import ./formats
import ./misses { Furthest }
import ./notices
import ./plan { Marked }
import ./population { Margin }
import ./sample { Sample }
import ./survey { Survey }
import ./weights

const usual_headings: List<Text> = ["weight", "effective_sample_size", "converged"]

pub fn weights_csv(responses: Survey, export: Export) -> Text {
  var out = csv.Writer.for_people(',')
  for row in weights_table(responses, export) { out.write_row(row) }

  // Excel needs a byte-order mark to read the file as UTF-8.
  "\u{feff}{out.take_text()}"
}

// The effective sample size and the verdict go on every row, so that the file stays a plain table
// and neither can be parted from the weights.
fn weights_table(responses: Survey, export: Export) -> List<List<Text>> {
  require responses.rows.size == export.run.sample.size()
  claim result.size == responses.rows.size + 1
  claim result[0].size == responses.columns.size + 3
    and result[0][..responses.columns.size] == responses.columns

  // Each response is in its own place, with its own cells and its group's last weight.
  claim if export.weights is :millionths(_) {
    run = export.run
    every at, row in responses.rows {
      result[at + 1]
        == row + [
          weights.written(run.final_weights()[run.sample.group_of[at]]),
          fit.effective_size(run.sample, run.final_weights()).to_fixed(2),
          if run.ends_on_target() { "yes" } else { "no" },
        ]
    }
  }

  // With a total, that weight is rounded, and the other two cells are about the rounded weights.
  claim if export.weights is :people(_, rounded) {
    every at, row in responses.rows {
      result[at + 1]
        == row + [
          "{rounded[export.run.sample.group_of[at]]}",
          fit.effective_size(export.run.sample, export.weights.judged()).to_fixed(2),
          if export.is_converged() { "yes" } else { "no" },
        ]
    }
  }

  effective_size = export.effective_size.to_fixed(2)
  verdict: Text = if export.verdict == :converged { "yes" } else { "no" }
  added = usual_headings.map(name => unused_heading(responses, name))
  var rows: List<List<Text>> = [responses.columns + added]
  for at, group in export.run.sample.group_of {
    written = match export.weights {
      :millionths(by_group) => weights.written(by_group[group])
      :people(_, by_group) => "{by_group[group]}"
    }

    rows.push(responses.rows[at] + [written, effective_size, verdict])
  }

  rows
}

// The responses may have a weight already, as they do if they were exported from here.
fn unused_heading(responses: Survey, name: Str) -> Text {
  var heading: Text = name, number = 1
  while responses.find_column(heading) is not none {
    number += 1
    heading = "{name}_{number}"
  }

  heading
}

// The usual heading and the new one, for each added column that can't have its usual one.
pub fn renamed_columns(responses: Survey) -> List<(Text, Text)> {
  usual_headings.map(name => (name, unused_heading(responses, name))).filter(it => it.0 != it.1)
}

pub fn file_name(export: Export) -> Text {
  claim result == if export.is_converged() { "weights.csv" } else { "weights-not-converged.csv" }

  if export.verdict == :converged { "weights.csv" } else { "weights-not-converged.csv" }
}

// A paragraph for the methods section of a report.
pub fn method_note(export: Export, margins: [Margin], marks: [Marked]) -> Text {
  method_sentences(export, margins, marks).join(" ")
}

fn method_sentences(export: Export, margins: [Margin], marks: [Marked]) -> List<Text> {
  claim result.any(it => it.starts_with("Raking converged")) == export.is_converged()
  claim result.any(it => it.starts_with("Raking did not converge"))
    == not export.run.ends_on_target()

  setup_sentences(export, margins)
    + mark_sentences(marks)
    + unanswered_sentences(export.run.sample)
    + [verdict_sentence(export)]
    + cost_sentences(export)
}

// The claims above know the verdict by its first words, so no other sentence may begin as it does.
// One that began with a pasted name could otherwise pass for a second verdict.
spec fn give_no_verdict(sentences: [Text]) -> Bool {
  every sentence in sentences { not sentence.starts_with("Raking") }
}

fn setup_sentences(export: Export, margins: [Margin]) -> List<Text> {
  claim give_no_verdict(result)

  run = export.run
  size = run.sample.size()
  names = run.sample.traits.map(scheme => scheme.name).join(", ")
  var sentences: List<Text> = [
    "We raked {size.with_noun("response", "responses")} to population shares for {names}.",
  ]
  sentences.append(notices.about_scaling(margins))
  merged = run.sample.merged_categories()
  if not merged.is_empty() { sentences.push("We merged {merged.join("; ")}.") }
  if run.cap is some(cap) {
    // Rounding can take a weight over the cap.
    proviso = if export.weights is :millionths(_) { "" } else { ", before rounding" }
    sentences.push("Weights were capped at {plan.cap_text(cap)} the average{proviso}.")
  }

  sentences
}

fn mark_sentences(marks: [Marked]) -> List<Text> {
  claim give_no_verdict(result)

  var sentences = List<Text>()
  for column, own in marks.group_by(marked => marked.column) {
    answers = own.map(marked => "“{marked.answer}”").join(", ")
    sentences.push("In the column {column}, we treated {answers} as no answer.")
  }

  sentences
}

fn unanswered_sentences(sample: Sample) -> List<Text> {
  claim give_no_verdict(result)

  var sentences = List<Text>()
  for t, scheme in sample.traits {
    count = sample.unanswered(t)
    if count == 0 { continue }
    sentences.push(
      "Of the respondents, {count.with_commas()} gave no answer to {scheme.name}, so its targets apply to those who answered."
    )
  }

  sentences
}

fn cost_sentences(export: Export) -> List<Text> {
  claim give_no_verdict(result)

  range = match export.weights {
    :millionths(by_group) => {
      (lightest, heaviest) = range_of(by_group)
      "Weights average 1, and run from {weights.written(lightest)} to {weights.written(heaviest)}."
    }
    :people(total, by_group) => {
      (lightest, heaviest) = range_of(by_group)
      "Weights were scaled to a population total of {total.with_commas()} and rounded to whole numbers. They add up to {export.sum().with_commas()}, and run from {lightest.with_commas()} to {heaviest.with_commas()}."
    }
  }

  design_effect = F64(export.run.sample.size()) / export.effective_size
  [
    range,
    "Kish's effective sample size is {export.effective_size.to_fixed(2)}, a design effect of {design_effect.to_fixed(2)}.",
  ]
}

fn range_of<T: Ordered + Copy>(by_group: [T]) -> (T, T) {
  (some(lightest), some(heaviest)) =
    (by_group.min(), by_group.max()) else panic("a sample has a group")
  (lightest, heaviest)
}

fn verdict_sentence(export: Export) -> Text {
  claim result.starts_with("Raking converged") == (export.verdict is :converged)
  claim result.starts_with("Raking met") == (export.verdict is :missed_by_rounding(_))
  claim result.starts_with("Raking did not converge") == (export.verdict is :not_converged)

  steps = export.run.last_step().with_noun("step", "steps")
  tolerance = formats.tolerance_text(export.run.tolerance)
  sentence: Text = match export.verdict {
    :converged =>
      "Raking converged after {steps}, with every share within {tolerance} of its target."
    :missed_by_rounding(worst) => "Raking met every target after {steps}, but rounding left at least one share more than {tolerance} from its target, so these weights are marked as not converged. {miss_sentence(export.run.sample, worst)}"
    :not_converged => "Raking did not converge: after {steps}, at least one share was more than {tolerance} from its target."
  }

  // The second word's first letter tells the three apart, which spares the prover a long search.
  prove (sentence[7] == 'd') == (export.verdict is :not_converged)
  sentence
}

pub fn miss_sentence(sample: Sample, worst: Furthest) -> Text {
  scheme = sample.traits[worst.t]
  points = "{worst.hundredths / 100}.{(worst.hundredths % 100).zero_pad(2)}"
  "At worst, {scheme.name} “{scheme.categories[worst.c].name()}” misses by {points} points."
}
