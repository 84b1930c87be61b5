import icons { Icon }
import widgets/toasts
import ./planning
import ./rules/raking { Run }
import ./views/adjust { Adjust }
import ./views/data_dialog { DataDialog, Purpose }
import ./views/export_dialog { ExportDialog }
import ./views/headline { Headline }
import ./views/heaviest { Heaviest }
import ./views/mosaic { Mosaic }
import ./views/stop { Stop }
import ./views/targets { Targets }
import ./views/timeline { Timeline }
import ./views/tips { Tips }
import ./views/transport { Transport }
import ./views/trials { Trials }
import ./workspace

view Page() {
  // What the data dialog is for, while it's open.
  var purpose: Purpose? = none
  var is_exporting = false

  <main>
    <Masthead on.open={@purpose = value} on.export={@is_exporting = true}/>
    if workspace.is_lost {
      <p class="alert warning lost">
        "The data from before the reload can't be read any more, so this is the example. Paste yours again."
      </p>
    }
    if workspace.is_unsaved {
      <p class="alert warning">
        "This browser couldn't keep a copy of your data, so reloading the page will lose it."
      </p>
    }
    <Notices sentences={planning.edit_notices + workspace.reading_notices}/>
    if workspace.run is some(run) {
      <Raking run={run}/>
    } else {
      <Stop on.edit={@purpose = :editing}/>
    }
    if @purpose is some(purpose) {
      <DataDialog purpose={purpose} on.close={@purpose = none}/>
    }
    if @is_exporting and workspace.run is some(run) {
      <ExportDialog run={run} on.close={@is_exporting = false}/>
    }
    <toasts.ToastList/>
    <Tips/>
  </main>
}

view Masthead(on.open: Purpose, on.export) {
  live size = workspace.study.survey.rows.size

  <header class="masthead">
    <hgroup>
      <h1>"Raking a survey's weights"</h1>
      <p class="muted">
        "Match the population one trait at a time. Each correction disturbs the last, so go round until they settle."
      </p>
    </hgroup>
    <div class="row">
      <span class="hint">
        "{workspace.source.name} · {@size.with_noun("response", "responses")}"
      </span>
      <div class="row">
        <button on.click={on.open(:editing)}><Icon name={icons.pencil}/> "Edit"</button>
        <button on.click={on.open(:pasting)}>
          <Icon name={icons.clipboard_paste}/> "Paste your data"
        </button>
        <button disabled={workspace.run is none} on.click={on.export()}>
          <Icon name={icons.download}/> "Export"
        </button>
      </div>
    </div>
  </header>
}

view Notices(sentences: [Text]) {
  if not sentences.is_empty() {
    <div class="alert warning notices" role="status">
      <ul>
        for at, sentence in sentences key at { <li>{sentence}</li> }
      </ul>
    </div>
  }
}

view Raking(run: Run) {
  <Transport run={run}/>
  <div class="stage">
    <Targets run={run}/>
    <Mosaic run={run}/>
    <Headline run={run}/>
  </div>
  <Timeline run={run}/>
  <div class="aftermath">
    <Heaviest run={run}/>
    <Adjust run={run}/>
  </div>
  <Trials/>
}
