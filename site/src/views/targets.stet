// Each category's weighted share, as a bar beside its population target.
import ../playback
import ../rules/fit { CategoryFit, TraitFit }
import ../rules/formats
import ../rules/raking { Run }
import ../workspace

pub view Targets(run: Run) {
  live step = playback.step
  live fits = workspace.fits[@step]
  live before = workspace.fits[max(@step - 1, 0)]

  // A trait keeps one scale for the whole run, so a bar only moves when its share does.
  live full_bars =
    List.filled_by(run.sample.traits.size, t => largest_share(workspace.fits, t) * 1.04)

  <section class="panel targets" aria-label="Targets">
    <hgroup>
      <h2>"Sample and population"</h2>
      <p class="hint">"Bars are weighted shares. Ticks are targets."</p>
    </hgroup>
    <div class="traits">
      for t, now in @fits key now.name {
        <div class="trait" class.matched={@step > 0 and run.trait_at(@step) == t}>
          <header>
            <h3>{now.name}</h3>
            <Standing now={now} before={@before[t]}/>
          </header>
          <ul>
            for c, category in now.categories key c {
              <Bar category={category} full_bar={@full_bars[t]}/>
            }
          </ul>
          if now.unanswered > 0 {
            <p class="hint unanswered">
              "{now.unanswered.with_commas()} gave no answer to {now.name}"
            </p>
          }
        </div>
      }
    </div>
  </section>
}

fn largest_share(fits: [List<TraitFit>], t: Size) -> F64 {
  var largest = 0.0
  for step in fits {
    for category in step[t].categories {
      largest = max(largest, max(category.share, category.target))
    }
  }

  largest
}

view Standing(now: TraitFit, before: TraitFit) {
  <span class="standing" class.off={not now.is_within()}>
    if now.is_within() {
      "✓ on target"
    } else if before.is_within() {
      <strong>"knocked {formats.points_text(now.gap())} off"</strong>
    } else {
      "{formats.points_text(now.gap())} points off"
    }
  </span>
}

view Bar(category: CategoryFit, full_bar: F64) {
  live share = 100.0 * category.share / full_bar
  live target = 100.0 * category.target / full_bar

  <li class.off={not category.is_within}>
    <span class="name" title={category.name}>{category.name}</span>
    <span class="track" aria-hidden="true">
      <span class="fill" style.width="{@share}%"></span>
      <span
        class="miss"
        style.left="{min(@share, @target)}%"
        style.width="{(@share - @target).abs()}%"
      ></span>
      <span class="tick" style.left="{@target}%"></span>
    </span>
    <span class="shares">
      <b>{category.share.to_fixed(1)}</b>
      " / {formats.share_text(category.target)}"
    </span>
  </li>
}
