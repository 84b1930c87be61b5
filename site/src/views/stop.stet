// Names the categories that keep raking from starting, and offers to merge each into another, or
// to treat it as no answer.
import icons { Icon }
import widgets/combobox
import ../planning
import ../rules/fit
import ../rules/formats
import ../rules/marking
import ../rules/plan { Marked }
import ../rules/sample { Obstacle }
import ../rules/stoppage
import ../rules/study { Category, Trait }
import ../workspace
import ./marks { MarkList }

pub view Stop(on.edit) {
  live listing = stoppage.list(workspace.obstacles)
  live traits = workspace.study.code(workspace.plan).traits

  <section class="panel stop" aria-label="Raking has stopped" tabindex="-1">
    <hgroup role="alert">
      <h2><Icon name={icons.octagon_pause}/> "Raking has stopped"</h2>
      <p class="muted">
        "Weights can only scale people who answered, and every response has to keep some weight. Merge each category below with one that's like it, treat it as no answer, or mend the data."
      </p>
    </hgroup>
    <ul>
      for obstacle in @listing.offered key (obstacle.trait_name, obstacle.category.members) {
        scheme = @traits.first_where(it => it.name == obstacle.trait_name)
          else panic("an obstacle is in one of the traits")
        <Remedy obstacle={obstacle} scheme={scheme}/>
      }
    </ul>
    <More names={@listing.empty} reason="no respondents"/>
    <More names={@listing.without_share} reason="respondents, but no share of the population"/>
    <MarkList/>
    <div class="row">
      <button on.click={on.edit()}>"Edit the data"</button>
      if not workspace.plan.merges.is_empty() {
        <button class="ghost" on.click={planning.undo_merges()}>"Undo all merges"</button>
      }
    </div>
  </section>
}

view More(names: [Text], reason: Str) {
  if not names.is_empty() {
    <div class="more">
      <p class="muted">"{names.size.with_commas()} more with {reason}:"</p>
      <p class="names" tabindex="0">{names.join("; ")}</p>
    </div>
  }
}

view Remedy(obstacle: Obstacle, scheme: Trait) {
  var typed = ""
  var picked: Category? = none

  live label = stoppage.label(obstacle)
  live others = stoppage.partners(obstacle, scheme, if @partner is none { @typed } else { "" })

  // What was picked may since have been merged into something else.
  live partner = if @picked is some(category) and scheme.categories.has(category) {
    @picked
  } else {
    none
  }

  fn merge() {
    chosen = @partner else return
    planning.merge(scheme.name, obstacle.category.members + chosen.members)
  }

  <li>
    <div>
      <h3>{@label}</h3>
      <p class="reason">
        if obstacle.respondents == 0 {
          "has no respondents, and a target of {formats.share_text(fit.percent(obstacle.category.target))}."
        } else {
          "has {obstacle.respondents.with_noun("respondent", "respondents")}, but no share of the population."
        }
      </p>
    </div>
    <form on.submit={merge()}>
      <combobox.Combobox
        aria-label="Merge {@label} with"
        placeholder="Merge with…"
        mode={:auto_highlight}
        text={@typed}
        options={@others}
        on.input={(@typed, @picked) = (value, none)}
        on.pick={(@typed, @picked) = (stoppage.menu_entry(value), value)}
      >
        view row(other) { {stoppage.menu_entry(other)} }
      </combobox.Combobox>
      <button class="primary" aria-label="Merge {@label}" disabled={@partner is none}>
        "Merge"
      </button>
      if obstacle.respondents > 0 {
        <MarkOffer wanted={Marked { column: scheme.name, answer: obstacle.category.members[0] }}/>
      }
    </form>
  </li>
}

// Offers to mark an answer that stops the process, or says why it can't be.
view MarkOffer(wanted: Marked) {
  fn mark() {
    column = workspace.study.survey.find_column(wanted.column) else panic("a trait is a column")
    marked = marking.mark_for(workspace.study, workspace.plan, column, wanted.answer) catch _ {
      panic("someone gave this answer, and nothing keeps it a category")
    }

    planning.mark(marked)
  }

  if marking.objection(workspace.study, workspace.plan, wanted) is some(reason) {
    <p class="hint objection">{reason}</p>
  } else {
    <button type="button" aria-label="Treat as no answer: {wanted.label()}" on.click={mark()}>
      "Treat as no answer"
    </button>
  }
}
