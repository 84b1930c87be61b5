// Every trait's distance from its targets at every step. Each step flattens one row, and raises the
// others a little less than the time before.
import ../playback
import ../rules/fit { TraitFit }
import ../rules/formats
import ../rules/raking { Run }
import ../workspace

pub view Timeline(run: Run) {
  live fits = workspace.fits
  live slot = 100.0 / F64(@fits.size)

  // From the keyboard, the slider above does the same job.
  fn go_to_place(x: F64, width: F64) {
    playback.go_to((x / width * F64(@fits.size)).floor().to_int_clamped(0, run.last_step()))
  }

  <section class="panel timeline" aria-label="Timeline">
    <header>
      <h2>"How each correction disturbs the others"</h2>
      <p class="hint">
        "Each bar is a trait's worst miss, in points, on a log scale. A green dot marks the trait that a step matched. Click a step to go there."
      </p>
    </header>
    <div
      class="chart"
      role="img"
      aria-label="Each trait's worst miss at each step"
      class.crowded={@fits.size > 14}
    >
      <div class="names">
        for scheme in run.sample.traits key scheme.name { <span>{scheme.name}</span> }
      </div>
      <div class="steps" role="presentation" on.click={go_to_place(event.x, event.width)}>
        <span
          class="cursor"
          style.left="{@slot * F64(playback.step)}%"
          style.width="{@slot}%"
        ></span>
        for step, traits in @fits key step {
          <div class="step" class.ahead={step > playback.step}>
            for t, now in traits key t {
              <Miss now={now} is_matched={step > 0 and run.trait_at(step) == t}/>
            }
          </div>
        }
      </div>
    </div>
  </section>
}

view Miss(now: TraitFit, is_matched: Bool) {
  <div class="miss" class.off={not now.is_within()}>
    if is_matched and now.is_within() {
      <span class="matched"></span>
    } else {
      <span class="bar" style.height="{bar_height(now.gap())}%"></span>
      <span class="gap">{formats.points_text(now.gap())}</span>
    }
  </div>
}

// The scale runs from nothing to 50 points, and is logarithmic above a twentieth of a point.
fn bar_height(gap: F64) -> F64 { min(100.0 * (1.0 + gap * 20.0).log10() / 3.0, 100.0).round() }
