// Hands over the final weights, with a note on how they were made.
import browser
import icons { Icon }
import widgets/dialog
import widgets/toasts
import ../rules/exporting { Export }
import ../rules/formats
import ../rules/raking { Run }
import ../rules/report
import ../workspace

type Entry = accepted(Export) | refused(reason: Text)

fn entry_of(typed: Str, run: Run) -> Entry {
  :accepted(Export(run, typed) catch refusal { return :refused(refusal.reason()) })
}

pub view ExportDialog(run: Run, on.close) {
  live entry = entry_of(workspace.typed_total, run)
  live is_refused = @entry is :refused(_)
  live note: Text? = match @entry {
    :accepted(export) =>
      report.method_note(export, workspace.study.population.margins, workspace.marks)
    :refused(_) => none
  }

  fn download() {
    :accepted(export) = @entry else return
    contents = report.weights_csv(workspace.study.survey, export)
    Files.download(File([contents], report.file_name(export)))
  }

  action copy_note() {
    skip if running

    words = @note else return
    if await Clipboard.write(words) {
      toasts.show("The note is copied.", kind: :success)
    } else {
      toasts.show(
        "This browser wouldn't copy it. Select the note and copy it by hand.",
        kind: :error,
      )
    }
  }

  <dialog.Dialog class="export" aria-label="Export the weights" on.close={on.close()}>
    <div class="stack">
      <h2>"Export the weights"</h2>
      <label>
        "Population total"
        <input
          aria-label="Population total"
          aria-describedby="total-hint total-refusal"
          aria-invalid={@is_refused}
          inputmode="numeric"
          autocomplete="off"
          value={workspace.typed_total}
          on.input={workspace.type_total(value)}
        />
        <small id="total-hint">
          "Optional. With a total, each weight is a whole number of people or households."
        </small>
      </label>
      match @entry {
        :refused(reason) => <p id="total-refusal" class="danger" role="alert">{reason}</p>
        :accepted(export) => <Summary export={export} note={@note else ""}/>
      }
      <div class="row">
        <button disabled={@is_refused} on.click={copy_note()}>
          <Icon name={icons.clipboard}/> "Copy the note"
        </button>
        <button class="ghost end" on.click={on.close()}>"Close"</button>
        <button class="primary" autofocus disabled={@is_refused} on.click={download()}>
          <Icon name={icons.download}/> "Download CSV"
        </button>
      </div>
    </div>
  </dialog.Dialog>
}

view Summary(export: Export, note: Str) {
  match export.verdict {
    :converged => {}
    :missed_by_rounding(worst) => <p class="alert danger">
      "Once they're rounded, these weights miss at least one target, so the file is marked as not converged. {report.miss_sentence(export.run.sample, worst)} Clearing the total gives the unrounded weights."
    </p>
    :not_converged => {
      // Rounding may happen to put them on target.
      miss = if export.weights is :millionths(_) {
        "they miss"
      } else {
        "before rounding they missed"
      }
      <p class="alert danger">
        "These weights did not converge, so {miss} at least one target. The file says so too."
      </p>
    }
  }
  <dl class="stats">
    <div><dt>"Responses"</dt><dd>{export.run.sample.size().with_commas()}</dd></div>
    <div><dt>"Effective sample size"</dt><dd>{formats.count_text(export.effective_size)}</dd></div>
  </dl>
  if export.weights is :people(total, _) {
    <dl class="stats totals">
      <div><dt>"Your total"</dt><dd>{total.with_commas()}</dd></div>
      <div><dt>"Weights add up to"</dt><dd>{export.sum().with_commas()}</dd></div>
    </dl>
  }
  <p>
    "The file has your rows in their own order, each with its weight from the last step, the effective sample size, and whether raking converged."
  </p>
  for (usual, heading) in report.renamed_columns(workspace.study.survey) key usual {
    <p class="alert warning renamed">
      "Your data already has a column called “{usual}”. It's left as it was, and the new one is “{heading}”."
    </p>
  }
  <h3>"A note for your report"</h3>
  <blockquote>{note}</blockquote>
}
