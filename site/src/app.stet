import icons { Icon }
import widgets/toasts
import widgets/tooltips
import ./rules/examples { Source }
import ./rules/raking { Run }
import ./views/adjust { Adjust }
import ./views/data_dialog { DataDialog }
import ./views/export_dialog { ExportDialog }
import ./views/headline { Headline }
import ./views/heaviest { Heaviest }
import ./views/mosaic { Mosaic }
import ./views/stop { Stop }
import ./views/targets { Targets }
import ./views/timeline { Timeline }
import ./views/transport { Transport }
import ./views/trials { Trials }
import ./workspace

view Page() {
  // What the data dialog starts with, while it's open.
  var draft: Source? = none
  var is_exporting = false

  <main>
    <Masthead on.edit={@draft = value} on.export={@is_exporting = true}/>
    if workspace.is_unsaved {
      <p class="alert warning">
        "This browser couldn't keep a copy of your data, so reloading the page will lose it."
      </p>
    }
    if workspace.run is some(run) {
      <Raking run={run}/>
    } else {
      <Stop on.edit={@draft = workspace.source}/>
    }
    if @draft is some(draft) { <DataDialog start={draft} on.close={@draft = none}/> }
    if @is_exporting and workspace.run is some(run) {
      <ExportDialog run={run} on.close={@is_exporting = false}/>
    }
    <toasts.ToastList/>
    <tooltips.Tooltips/>
  </main>
}

view Masthead(on.edit: Source, on.export) {
  live size = workspace.study.survey.rows.size

  <header class="masthead">
    <hgroup>
      <h1>"Raking a survey's weights"</h1>
      <p class="muted">
        "Match the population one trait at a time. Each correction disturbs the last, so go round until they settle."
      </p>
    </hgroup>
    <div class="row">
      <span class="hint">
        "{workspace.source.name} · {@size.with_noun("response", "responses")}"
      </span>
      <div class="row">
        <button on.click={on.edit(workspace.source)}><Icon name={icons.pencil}/> "Edit"</button>
        <button on.click={on.edit(Source { name: "", responses: "", shares: "" })}>
          <Icon name={icons.clipboard_paste}/> "Paste your data"
        </button>
        <button disabled={workspace.run is none} on.click={on.export()}>
          <Icon name={icons.download}/> "Export"
        </button>
      </div>
    </div>
  </header>
}

view Raking(run: Run) {
  <Transport run={run}/>
  <div class="stage">
    <Targets run={run}/>
    <Mosaic run={run}/>
    <Headline run={run}/>
  </div>
  <Timeline run={run}/>
  <div class="aftermath">
    <Heaviest run={run}/>
    <Adjust run={run}/>
  </div>
  <Trials/>
}
