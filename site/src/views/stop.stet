// Names the categories that keep raking from starting, and offers to merge each into another.
import icons { Icon }
import ../planning
import ../rules/fit
import ../rules/sample { Obstacle }
import ../rules/story
import ../rules/study { Trait }
import ../workspace

// A column that was matched to the wrong trait can have thousands.
const max_listed = 50

pub view Stop(on.edit) {
  live obstacles = workspace.obstacles
  live traits = workspace.study.code(workspace.plan).traits

  <section class="panel stop" aria-label="Raking has stopped" tabindex="-1">
    <hgroup role="alert">
      <h2><Icon name={icons.octagon_pause}/> "Raking has stopped"</h2>
      <p class="muted">
        "Weights can only scale people who answered, and every response has to keep some weight. Merge each category below with one that's like it, or mend the data."
      </p>
    </hgroup>
    <ul>
      for obstacle in @obstacles[..min(@obstacles.size, max_listed)]
          key (obstacle.trait_name, obstacle.category.members) {
        scheme = @traits.first_where(it => it.name == obstacle.trait_name) else continue
        <Remedy obstacle={obstacle} scheme={scheme}/>
      }
    </ul>
    if @obstacles.size > max_listed {
      <p class="muted">
        "There are {(@obstacles.size - max_listed).with_commas()} more like these."
      </p>
    }
    <div class="row">
      <button on.click={on.edit()}>"Edit the data"</button>
      if not workspace.plan.merges.is_empty() {
        <button class="ghost" on.click={planning.undo_merges()}>"Undo all merges"</button>
      }
    </div>
  </section>
}

view Remedy(obstacle: Obstacle, scheme: Trait) {
  var partner_name = ""

  live name = obstacle.category.name()

  // Merging two categories that both lack a target would mend neither.
  live others = scheme.categories.filter(
    other => other != obstacle.category and other.target + obstacle.category.target > 0
  )
  live partner = @others.first_where(category => category.name() == @partner_name)

  fn merge() {
    chosen = @partner else return
    planning.merge(scheme.name, obstacle.category.members + chosen.members)
  }

  <li>
    <div>
      <h3>"{scheme.name}: {@name}"</h3>
      <p class="reason">
        if obstacle.respondents == 0 {
          "has no respondents, and a target of {story.share_text(fit.percent(obstacle.category.target))}."
        } else {
          "has {obstacle.respondents.with_noun("respondent", "respondents")}, but no share of the population."
        }
      </p>
    </div>
    <form on.submit={merge()}>
      <select aria-label="Merge {scheme.name}: {@name} with" value={edit @partner_name}>
        <option value="">"Merge with…"</option>
        for other in @others key other.members {
          <option value={other.name()}>{other.name()}</option>
        }
      </select>
      <button class="primary" aria-label="Merge {scheme.name}: {@name}" disabled={@partner is none}>
        "Merge"
      </button>
    </form>
  </li>
}
