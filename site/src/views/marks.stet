// Marking answers as no answer, and unmarking them.
import widgets/combobox
import ../planning
import ../rules/marking
import ../workspace

pub view MarkForm() {
  var heading = ""
  var typed = ""
  var refusal: Text? = none

  // Going through a long column takes a while, so that waits until the field is in use.
  var is_focused = false

  live survey = workspace.study.survey
  live column = @survey.find_column(@heading) else 0
  live suggested: List<Text> = if @is_focused {
    marking.suggestions(@survey, @column, workspace.marks, @typed)
  } else {
    []
  }

  // A reason may no longer be true of another plan, or of other data.
  task forget_refusal {
    restart on workspace.plan, workspace.source, @heading, @typed

    @refusal = none
  }

  fn submit() {
    marked = marking.mark_for(workspace.study, workspace.plan, @column, @typed) catch refused {
      @refusal = refused.reason
      return
    }

    @typed = ""
    planning.mark(marked)
  }

  <form on.submit={submit()}>
    <select
      aria-label="Column to mark"
      value={@survey.columns[@column]}
      on.change={@heading = value}
    >
      for name in @survey.columns { <option value={name}>{name}</option> }
    </select>
    <combobox.Combobox
      aria-label="Answer to mark"
      placeholder="Such as -99"
      no_options=""
      text={@typed}
      options={@suggested}
      on.input={@typed = value}
      on.pick={@typed = value}
      on.focusin={@is_focused = true}
      on.focusout={@is_focused = false}
    >
      view row(answer) { {answer} }
    </combobox.Combobox>
    <button disabled={@typed.is_blank()}>"Mark as no answer"</button>
  </form>
  if @refusal is some(reason) { <p class="danger refusal" role="alert">{reason}</p> }
}

pub view MarkList() {
  if not workspace.marks.is_empty() {
    <div class="marks" role="group" aria-label="Marks">
      <span class="hint">"Marked as no answer:"</span>
      for marked in workspace.marks key (marked.column, marked.answer) {
        <span class="marked">
          <span>{marked.label()}</span>
          <button
            class="link"
            aria-label="Unmark {marked.label()}"
            on.click={planning.unmark(marked)}
          >
            "Unmark"
          </button>
        </span>
      }
    </div>
  }
}
