import ./answers { Answers }
import ./estimate
import ./exporting { Export }
import ./fieldwork { Fieldwork, kish, nowhere }
import ./fixtures { study_of }
import ./outcome
import ./report
import ./rounding { Refusal }
import ./stoppage
import ./trial { Trial }

// This goes from text to text, so it covers the reading, writing and floats that the claims leave
// out.
test "for any targets, gaps, merges, order, cap and tolerance, the file keeps the rules" (
  work: Fieldwork,
) {
  study = study_of(work.responses(), work.shares())
  match rake(study, work.plan()) {
    :stopped(obstacles) => expect obstacles.map(it => stoppage.label(it)) == work.obstacles()
    :raked(run) => {
      expect work.obstacles().is_empty()
      expect_true_file(work, study, run)
    }
  }
}

fn expect_true_file(work: Fieldwork, study: Study, run: Run) {
  export = Export(run, "")
  file = work.read_back(report.weights_csv(study.survey, export))
  by_row = file.by_row
  expect by_row.all(weight => weight > 0)
  expect (by_row.sum() - by_row.size * 1_000_000).abs() <= by_row.size
  if work.plan().cap is some(tenths) { expect by_row.all(weight => weight <= tenths * 100_000) }

  // Responses have one weight if they're identical, or a merge has made them so. All gaps are
  // alike.
  heads = List.filled_by(3, t => work.heads(t))
  var by_combination = Map<List<Int>, Int>()
  for r, place in work.places() {
    combination =
      List.filled_by(3, t => if place[t] == nowhere { nowhere } else { heads[t][place[t]] })
    expect by_combination.get_or_insert(combination, by_row[r]) == by_row[r]
  }

  expect file.is_converged == work.turns().all(t => work.is_on_target(t, by_row))
  expect (file.effective_size.to_float() else 0.0).is_near(kish(by_row), 0.005001)

  // The note, the headline and the table of plans are about the same weights as the file.
  note = report.method_note(export, study.population.margins, work.plan().marks)
  expect work.unanswered().all(words => note.contains(" {words},"))
  expect note.split_text("gave no answer").list().size == work.unanswered().size + 1
  expect note.contains("for {work.turns().map(t => fieldwork.traits[t]).join(", ")}.")
  expect note.contains("Raking converged") == file.is_converged
  expect note.contains("effective sample size is {file.effective_size},")
  (lightest, heaviest) = (F64(by_row.min() else 0) / 1e6, F64(by_row.max() else 0) / 1e6)
  expect note.contains("from {lightest.to_fixed(6)} to {heaviest.to_fixed(6)}.")
  answers = Answers.read(outcome.choices(study, [])[0], study.survey, []).values
  tried = Trial.of(work.plan(), run)
  expect estimate.over_run(run, answers)[run.last_step()].value.is_near(work.estimate(by_row), 1e-9)
  expect estimate.average(tried.by_response, answers)?.is_near(work.estimate(by_row), 1e-9) == true
  expect tried.effective_size.is_near(kish(by_row), 1e-9)
}

// Small totals are where rounding loses a weight or a target, so every size gets its turn.
test "for any survey and total, the file has the six-decimal file's weights in people" (
  work: Fieldwork,
  extra: u8,
) {
  study = study_of(work.responses(), work.shares())
  :raked(run) = rake(study, work.plan()) else return
  plain = work.read_back(report.weights_csv(study.survey, Export(run, "")))
  for scale in [0, 1, 101, 100_003] {
    people = plain.by_row.size + Int(extra) * scale
    expected = fieldwork.in_people(plain.by_row, people)
    if expected.has(0) {
      expect Export(run, "{people}") fails Refusal.loses_weight(_)
      continue
    }

    export = Export(run, people.with_commas())
    file = work.read_back(report.weights_csv(study.survey, export))
    expect file.by_row == expected.map(weight => weight * 1_000_000)
    expect file.is_converged
      == (plain.is_converged and work.turns().all(t => work.is_on_target(t, expected)))
    expect (file.effective_size.to_float() else 0.0).is_near(kish(expected), 0.005001)

    note = report.method_note(export, study.population.margins, work.plan().marks)
    (lightest, heaviest) = (expected.min() else 0, expected.max() else 0)
    expect note.contains("Raking converged") == file.is_converged
    if plain.is_converged and not file.is_converged {
      expect note.contains(", {work.worst_miss(expected)}.")
    } else {
      expect not note.contains("misses")
    }

    expect note.contains("total of {people.with_commas()} and")
    expect note.contains(
      "add up to {expected.sum().with_commas()}, and run from {lightest.with_commas()} to {heaviest.with_commas()}."
    )
    expect note.contains("effective sample size is {file.effective_size},")
  }
}
