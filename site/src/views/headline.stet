// The headline estimate at the step on show, its path through the run, and what weighting costs.
import ../playback
import ../rules/answers { Answers }
import ../rules/axis { Axis }
import ../rules/estimate { Estimate }
import ../rules/fit
import ../rules/formats
import ../rules/raking { Run }
import ../workspace

pub view Headline(run: Run) {
  <section class="panel headline" aria-label="Headline estimate">
    <h2>"Headline estimate"</h2>
    if workspace.answers is some(answers) {
      <select
        aria-label="What to estimate"
        value={answers.outcome.label}
        on.change={workspace.choose_outcome(value)}
      >
        for choice in workspace.outcomes key choice.label {
          <option value={choice.label}>{choice.label}</option>
        }
      </select>
      <Figure answers={answers} estimates={workspace.estimates}/>
      <Trace estimates={workspace.estimates}/>
    } else {
      <p class="hint nothing">
        "To follow an estimate, give the responses a column of answers or numbers that isn't raked on."
      </p>
    }
    <Cost run={run}/>
  </section>
}

view Figure(answers: Answers, estimates: [Estimate]) {
  live now = estimates[playback.step]
  live shift = @now.value - estimates[0].value
  live notation = answers.notation
  live value = @notation.value_text(@now.value)
  live unit = if answers.outcome.is_share() { " points" } else { "" }
  live caveats = answers.caveats(workspace.study.survey)

  <div>
    <p class="figure">
      <strong class="estimate" style.--letters={@value.char_count()}>{@value}</strong>
      <span
        class="muted margin"
        tabindex="0"
        data-tip="A rough 95% margin of error. It allows for unequal weights, but not for clustering."
      >
        "± {@notation.amount_text(@now.margin)}"
      </span>
    </p>
    <p class="hint shift">
      if playback.step == 0 {
        "Unweighted"
      } else {
        direction = if @shift < 0.0 { "below" } else { "above" }
        "{@notation.amount_text(@shift.abs())}{@unit} {direction} the unweighted {@notation.value_text(estimates[0].value)}"
      }
    </p>
    answered = answers.values.count(value => value is not none)
    if answered < answers.values.size {
      <p class="hint answered">"Among the {answered.with_commas()} who answered"</p>
    }
    for caveat in @caveats { <p class="hint caveat">{caveat}</p> }
  </div>
}

// The edges of the plot, inside a picture that's 280 by 200.
const left = 36.0
const right = 272.0
const top = 8.0
const bottom = 178.0

view Trace(estimates: [Estimate]) {
  live lows = estimates.map(it => it.value - it.margin)
  live highs = estimates.map(it => it.value + it.margin)
  live scale = Axis.covering(@lows.min() else 0.0, @highs.max() else 0.0)
  live path = points(estimates.map(it => it.value), @scale)
  live band = points(@highs, @scale) + points(@lows, @scale).reversed()
  live now = estimates[playback.step].value

  <svg
    viewBox="0 0 280 200"
    role="img"
    aria-label="The estimate at each step, with its margin of error"
  >
    for at, tick in @scale.ticks key at {
      y = y_of(tick, @scale)
      <line class="grid" x1={left} x2={right} y1={y} y2={y}/>
      <text class="tick" x={left - 6.0} y={y + 3.5} text-anchor="end">{tick_text(tick)}</text>
    }
    <polygon class="band" points={@band.join(" ")}/>
    <polyline class="ahead" points={@path.join(" ")}/>
    <polyline class="so-far" points={@path[..playback.step + 1].join(" ")}/>
    <circle class="now" cx={x_of(playback.step, estimates.size)} cy={y_of(@now, @scale)} r="5"/>
    <text x={left} y="195">"Unweighted"</text>
    <text x={right} y="195" text-anchor="end">"Step {estimates.size - 1}"</text>
  </svg>
}

fn x_of(step: Int, count: Int) -> F64 { left + (right - left) * F64(step) / F64(max(count - 1, 1)) }

fn y_of(value: F64, scale: Axis) -> F64 { bottom - (bottom - top) * scale.place(value) }

fn points(values: [F64], scale: Axis) -> List<Text> {
  List.filled_by(
    values.size,
    step => "{x_of(step, values.size).to_fixed(1)},{y_of(values[step], scale).to_fixed(1)}",
  )
}

fn tick_text(tick: F64) -> Text {
  if tick.abs() >= 1e6 { return "{(tick / 1e6).round_to(6).without_exponent()}M" }
  if tick.abs() >= 1e4 { return "{(tick / 1e3).round_to(6).without_exponent()}k" }
  (tick + 0.0).without_exponent()
}

view Cost(run: Run) {
  live by_group = run.steps[playback.step].weights
  live effective = fit.effective_size(run.sample, @by_group)
  live size = run.sample.size()

  <dl>
    <div class="effective">
      <dt>"Effective sample size"</dt>
      <dd><b>{formats.count_text(@effective)}</b> " of {@size.with_commas()}"</dd>
      <dd class="meter" aria-hidden="true">
        <span style.width="{100.0 * @effective / F64(@size)}%"></span>
      </dd>
    </div>
    <div><dt>"Design effect"</dt><dd><b>{(F64(@size) / @effective).to_fixed(2)}</b></dd></div>
    <div>
      <dt>"Largest weight"</dt><dd><b>{formats.times_text(fit.largest_weight(@by_group))}</b></dd>
    </div>
  </dl>
}
