// The bar that steps through a run, and says what the step on show did.
import icons { Icon }
import ../playback
import ../rules/raking { Run }
import ../rules/story
import ../workspace

pub view Transport(run: Run) {
  live step = playback.step
  live is_at_end = @step == run.last_step()
  live verdict = story.verdict_at(run, @step)
  live caption = story.caption(run, workspace.fits, @step)

  <section class="transport" aria-label="Steps">
    <div class="caption" role="status">
      <div class="row">
        <h2>{@caption.title}</h2>
        <span
          class="badge verdict"
          class.success={@verdict == :converged}
          class.danger={@verdict == :failed}
        >
          {@verdict.label}
        </span>
      </div>
      <p>{@caption.detail}</p>
    </div>
    <div class="controls">
      <div class="buttons">
        <button
          class="icon"
          aria-label="Rewind"
          data-tip="Rewind"
          disabled={@step == 0}
          on.click={playback.go_to(0)}
        >
          <Icon name={icons.skip_back}/>
        </button>
        <button
          class="icon"
          aria-label="Step back"
          data-tip="Step back"
          disabled={@step == 0}
          on.click={playback.go_to(@step - 1)}
        >
          <Icon name={icons.chevron_left}/>
        </button>
        <button class="next" disabled={@is_at_end} on.click={playback.go_to(@step + 1)}>
          <span>
            if @is_at_end {
              "No more steps"
            } else {
              "Match {run.sample.traits[run.trait_at(@step + 1)].name}"
            }
          </span>
          <Icon name={icons.chevron_right}/>
        </button>
        <button
          class="icon"
          aria-label="Skip to the end"
          data-tip="Skip to the end"
          disabled={@is_at_end}
          on.click={playback.go_to(run.last_step())}
        >
          <Icon name={icons.skip_forward}/>
        </button>
        <button
          class="primary play"
          disabled={run.last_step() == 0}
          on.click={playback.toggle_play()}
        >
          if playback.is_playing {
            <Icon name={icons.pause}/> "Pause"
          } else if @is_at_end {
            <Icon name={icons.rotate_ccw}/> "Replay"
          } else {
            <Icon name={icons.play}/> "Play"
          }
        </button>
      </div>
      <div class="scrubber">
        <input
          type="range"
          aria-label="Step"
          min="0"
          max={run.last_step()}
          value={@step}
          on.input={playback.go_to(value)}
        />
        <span class="hint position">
          "Step {@step} of {run.last_step()}"
          if @step > 0 { ", round {run.round_at(@step)}" }
        </span>
      </div>
    </div>
  </section>
}
