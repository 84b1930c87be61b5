import widgets/tooltips
import ./rules/raking { Run }
import ./views/headline { Headline }
import ./views/mosaic { Mosaic }
import ./views/targets { Targets }
import ./views/timeline { Timeline }
import ./views/transport { Transport }
import ./workspace

view Page() {
  <main>
    <header class="masthead">
      <hgroup>
        <h1>"Raking a survey's weights"</h1>
        <p class="muted">
          "Match the population one trait at a time. Each correction disturbs the last, so go round until they settle."
        </p>
      </hgroup>
    </header>
    if workspace.run is some(run) { <Raking run={run}/> }
    <tooltips.Tooltips/>
  </main>
}

view Raking(run: Run) {
  <Transport run={run}/>
  <div class="stage">
    <Targets run={run}/>
    <Mosaic run={run}/>
    <Headline run={run}/>
  </div>
  <Timeline run={run}/>
}
