// Which step of the run is on show, and playing through the steps.
import ./workspace

var position: Size = 0
pub var is_playing = false

pub live last_step: Size = workspace.run?.last_step() else 0
pub live step: Size = min(@position, @last_step)

pub fn go_to(wanted: Int) {
  @is_playing = false
  @position = wanted.clamp(0, @last_step)
}

// Playing from the end starts over. Otherwise the first step comes at once.
pub fn toggle_play() {
  @is_playing = not @is_playing and @last_step > 0
  if not @is_playing { return }
  if @step == @last_step { @position = 0 } else { advance() }
}

fn advance() {
  @position = min(@step + 1, @last_step)
  if @position == @last_step { @is_playing = false }
}

task play {
  run while @is_playing

  loop {
    await sleep(pause_after(@step))
    advance()
  }
}

// The early steps move the most and need time to be read. The later ones only fine-tune.
table pause_after(done: Size) -> Duration {
  0      => 900ms
  1..=4  => 2s
  5..=12 => 900ms
  else   => 200ms
}
