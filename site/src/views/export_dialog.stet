// Hands over the final weights, with a note on how they were made.
import browser
import icons { Icon }
import widgets/dialog
import widgets/toasts
import ../rules/fit
import ../rules/raking { Run }
import ../rules/report
import ../rules/story
import ../workspace

pub view ExportDialog(run: Run, on.close) {
  live effective_size = fit.effective_size(run.sample, run.final_weights())
  live note = report.method_note(run, workspace.study.scaled, workspace.marks)

  fn download() {
    Files.download(File([report.weights_csv(workspace.study.survey, run)], report.file_name(run)))
  }

  action copy_note() {
    skip if running

    if await Clipboard.write(@note) {
      toasts.show("The note is copied.", kind: :success)
    } else {
      toasts.show(
        "This browser wouldn't copy it. Select the note and copy it by hand.",
        kind: :error,
      )
    }
  }

  <dialog.Dialog class="export" aria-label="Export the weights" on.close={on.close()}>
    <div class="stack">
      <h2>"Export the weights"</h2>
      if not run.is_converged_at(run.last_step()) {
        <p class="alert danger">
          "These weights did not converge, so they miss at least one target. The file says so too."
        </p>
      }
      <dl class="stats">
        <div><dt>"Responses"</dt><dd>{run.sample.size().with_commas()}</dd></div>
        <div><dt>"Effective sample size"</dt><dd>{story.count_text(@effective_size)}</dd></div>
      </dl>
      <p>
        "The file has your rows in their own order, each with its weight from the last step, the effective sample size, and whether raking converged."
      </p>
      for (usual, heading) in report.renamed_columns(workspace.study.survey) key usual {
        <p class="alert warning renamed">
          "Your data already has a column called “{usual}”. It's left as it was, and the new one is “{heading}”."
        </p>
      }
      <h3>"A note for your report"</h3>
      <blockquote>{@note}</blockquote>
      <div class="row">
        <button on.click={copy_note()}><Icon name={icons.clipboard}/> "Copy the note"</button>
        <button class="ghost end" on.click={on.close()}>"Close"</button>
        <button class="primary" autofocus on.click={download()}>
          <Icon name={icons.download}/> "Download CSV"
        </button>
      </div>
    </div>
  </dialog.Dialog>
}
