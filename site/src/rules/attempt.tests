import ./fieldwork { Fieldwork, kish, nowhere }
import ./outcome
import ./population
import ./report
import ./stoppage
import ./survey { Survey }
import ./trial { Trial }

// This goes from text to text, so it covers the reading, writing and floats that the claims leave
// out.
test "for any targets, gaps, merges, order, cap and tolerance, the file keeps the rules" (
  work: Fieldwork,
) {
  study = Study(Survey.read(work.responses()), population.read(work.shares()))
  match rake(study, work.plan()) {
    :stopped(obstacles) => expect obstacles.map(it => stoppage.label(it)) == work.obstacles()
    :raked(run) => {
      expect work.obstacles().is_empty()
      expect_true_file(work, study, run)
    }
  }
}

fn expect_true_file(work: Fieldwork, study: Study, run: Run) {
  file = work.read_back(report.weights_csv(study.survey, run))
  by_row = file.by_row
  expect by_row.all(weight => weight > 0)
  expect (by_row.sum() - by_row.size * 1_000_000).abs() <= by_row.size
  if work.plan().cap is some(tenths) { expect by_row.all(weight => weight <= tenths * 100_000) }

  // Responses have one weight if they're identical, or a merge has made them so. All gaps are
  // alike.
  heads = List.filled_by(3, t => work.heads(t))
  var by_combination = Map<List<Int>, Int>()
  for r, place in work.places() {
    combination =
      List.filled_by(3, t => if place[t] == nowhere { nowhere } else { heads[t][place[t]] })
    expect by_combination.get_or_insert(combination, by_row[r]) == by_row[r]
  }

  expect file.is_converged == work.turns().all(t => work.is_on_target(t, by_row))
  expect (file.effective_size.to_float() else 0.0).is_near(kish(by_row), 0.005001)

  // The note, the headline and the table of plans are about the same weights as the file.
  note = report.method_note(run, study.scaled, work.plan().marks)
  expect work.unanswered().all(words => note.contains(" {words},"))
  expect note.split_text("gave no answer").list().size == work.unanswered().size + 1
  expect note.contains("for {work.turns().map(t => fieldwork.traits[t]).join(", ")}.")
  expect note.contains("Raking converged") == file.is_converged
  expect note.contains("effective sample size is {file.effective_size},")
  (lightest, heaviest) = (F64(by_row.min() else 0) / 1e6, F64(by_row.max() else 0) / 1e6)
  expect note.contains("from {lightest.to_fixed(6)} to {heaviest.to_fixed(6)}.")
  answers = outcome.choices(study, [])[0].values(study.survey, [])
  tried = Trial.of(work.plan(), run)
  expect outcome.over_run(run, answers)[run.last_step()].value.is_near(work.estimate(by_row), 1e-9)
  expect tried.average(answers)?.is_near(work.estimate(by_row), 1e-9) == true
  expect tried.effective_size.is_near(kish(by_row), 1e-9)
}
