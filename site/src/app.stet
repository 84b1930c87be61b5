import icons { Icon }
import widgets/toasts
import widgets/tooltips
import ./rules/raking { Run }
import ./views/adjust { Adjust }
import ./views/data_dialog { DataDialog }
import ./views/export_dialog { ExportDialog }
import ./views/headline { Headline }
import ./views/heaviest { Heaviest }
import ./views/mosaic { Mosaic }
import ./views/stop { Stop }
import ./views/targets { Targets }
import ./views/timeline { Timeline }
import ./views/transport { Transport }
import ./views/trials { Trials }
import ./workspace

view Page() {
  var is_editing = false
  var is_exporting = false

  <main>
    <header class="masthead">
      <hgroup>
        <h1>"Raking a survey's weights"</h1>
        <p class="muted">
          "Match the population one trait at a time. Each correction disturbs the last, so go round until they settle."
        </p>
      </hgroup>
      <div class="row">
        <span class="hint source">
          "{workspace.source.name} · {workspace.study.survey.rows.size.with_noun("response", "responses")}"
        </span>
        <button on.click={@is_editing = true}>
          <Icon name={icons.clipboard_paste}/> "Paste your data"
        </button>
        <button disabled={workspace.run is none} on.click={@is_exporting = true}>
          <Icon name={icons.download}/> "Export"
        </button>
      </div>
    </header>
    if workspace.is_unsaved {
      <p class="alert warning">
        "This browser couldn't keep a copy of your data, so reloading the page will lose it."
      </p>
    }
    if workspace.run is some(run) {
      <Raking run={run}/>
    } else {
      <Stop on.edit={@is_editing = true}/>
    }
    if @is_editing { <DataDialog on.close={@is_editing = false}/> }
    if @is_exporting and workspace.run is some(run) {
      <ExportDialog run={run} on.close={@is_exporting = false}/>
    }
    <toasts.ToastList/>
    <tooltips.Tooltips/>
  </main>
}

view Raking(run: Run) {
  <Transport run={run}/>
  <div class="stage">
    <Targets run={run}/>
    <Mosaic run={run}/>
    <Headline run={run}/>
  </div>
  <Timeline run={run}/>
  <div class="aftermath">
    <Heaviest run={run}/>
    <Adjust run={run}/>
  </div>
  <Trials/>
}
