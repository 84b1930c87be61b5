// Where the responses and the population's shares are pasted. Nothing changes until both can be
// read.
import browser
import uploads
import widgets/dialog
import ../planning
import ../rules/examples { Source }
import ../rules/population
import ../rules/study { Study }
import ../rules/survey { Survey }
import ../workspace

const sample_responses = "Region,Age,Safe water\nTown,60+,yes\nHills,Under 60,no\n…"
const sample_shares = "Region,Town,45\nRegion,Hills,55\nAge,Under 60,80\nAge,60+,20"

// What the dialog was opened for decides what becomes of the plan, whatever is then put in it.
pub table Purpose | promise: Str {
  editing         | "Editing keeps your cap, tolerance, order, merges and marks, as far as they fit the data, and your population total."
  pasting         | "New data starts afresh, and clears your cap, tolerance, order, merges, marks and population total."
}

pub view DataDialog(purpose: Purpose, on.close) {
  var responses: Text = if purpose == :editing { workspace.source.responses } else { "" }
  var shares: Text = if purpose == :editing { workspace.source.shares } else { "" }
  var responses_problem: Text? = none
  var shares_problem: Text? = none

  fn fill_in(texts: Source) {
    (@responses, @shares) = (texts.responses, texts.shares)
    (@responses_problem, @shares_problem) = (none, none)
  }

  fn submit() {
    (@responses_problem, @shares_problem) = find_problems(@responses, @shares)
    if @responses_problem is not none or @shares_problem is not none { return }
    texts = examples.named(@responses, @shares)
    match purpose {
      :editing => planning.mend(texts)
      :pasting => planning.start_over(texts)
    }

    on.close()
  }

  <dialog.AlertDialog class="data" aria-label="Your data" on.close={on.close()}>
    <form on.submit={submit()}>
      <hgroup>
        <h2>"Your data"</h2>
        <p class="muted">
          "Paste from a spreadsheet, or open CSV files. Nothing leaves this browser."
        </p>
      </hgroup>
      <div class="fields">
        <PasteField
          label="Responses"
          placeholder={sample_responses}
          text={edit @responses}
          problem={edit @responses_problem}
        >
          "Headings, then a row for each response. Have a column for each trait, and others for the answers to estimate."
        </PasteField>
        <PasteField
          label="Population shares"
          placeholder={sample_shares}
          text={edit @shares}
          problem={edit @shares_problem}
        >
          "A trait, a category and a share on each row. Use percentages, proportions or head counts that total 1,000 or more."
        </PasteField>
      </div>
      <div class="row">
        <span class="hint">"Or try a made-up one:"</span>
        for example in examples.all() key example.name {
          <button type="button" class="small" on.click={fill_in(example)}>{example.name}</button>
        }
      </div>
      <footer>
        <span class="hint">{purpose.promise}</span>
        <button type="button" on.click={on.close()}>"Cancel"</button>
        <button class="primary">"Use this data"</button>
      </footer>
    </form>
  </dialog.AlertDialog>
}

// Returns what's wrong with the responses, and what's wrong with the shares.
fn find_problems(responses: Str, shares: Str) -> (Text?, Text?) {
  known = population.read(shares) catch in_shares {
    _ = Survey.read(responses) catch in_responses {
      return (in_responses.message, in_shares.message)
    }

    return (none, in_shares.message)
  }

  _ = Study(Survey.read(responses), known) catch problem { return (problem.message, none) }
  (none, none)
}

view PasteField(
  label: Str,
  placeholder: Str,
  edit text: Text,
  edit problem: Text?,
  children: view(),
) {
  action open(files: List<File>) {
    restart if running

    file = files.first() else return
    if await Files.read_text(file) is some(contents) {
      (@text, @problem) = (contents, none)
    } else {
      @problem = "That file isn't UTF-8 text. Save it as “CSV UTF-8”, or copy and paste its cells."
    }
  }

  <uploads.DropZone class="field" on.files={open(value)}>
    <header>
      <h3>{label}</h3>
      <uploads.FileButton
        class="small"
        aria-label="Open a file of {label.lower_ascii()}"
        accept=".csv,.tsv,.txt"
        multiple={false}
        on.files={open(value)}
      >
        "Open a file"
      </uploads.FileButton>
    </header>
    <p class="hint">children()</p>
    <textarea
      aria-label={label}
      aria-invalid={@problem is not none}
      placeholder={placeholder}
      wrap="off"
      spellcheck="false"
      value={edit @text}
      on.input={@problem = none}
    ></textarea>
    if @problem is some(message) { <p class="danger" role="alert">{message}</p> }
  </uploads.DropZone>
}
