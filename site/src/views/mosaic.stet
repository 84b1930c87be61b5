// The mosaic of groups, with a dot for each response.
import ../playback
import ../rules/raking { Run }
import ../rules/story
import ../rules/study { Trait }
import ../rules/tiling { Tile, Tiling }
import ../rules/weights
import ../workspace

// With more responses than this, the dots would be specks, and slow to move.
const max_dots = 1500

pub view Mosaic(run: Run) {
  var across_name = ""
  var down_name = ""

  live traits = run.sample.traits
  live across = @traits.find_where(it => it.name == @across_name) else 0
  live down = @traits.find_where(it => it.name == @down_name) else (@across + 1) % @traits.size
  live tiles = tiling.lay_out(run.sample, run.steps[playback.step].weights, @across, @down)

  <section class="panel mosaic" aria-label="Mosaic">
    <header>
      <h2>"Who the survey speaks for"</h2>
      if @traits.size > 1 {
        <div class="axes">
          <TraitChoice
            label="Columns"
            traits={@traits}
            chosen={@across}
            on.choose={@across_name = value}
          />
          "by"
          <TraitChoice label="Rows" traits={@traits} chosen={@down} on.choose={@down_name = value}/>
        </div>
      }
    </header>
    <Picture run={run} laid_out={@tiles} rows={@traits[@down]} has_rows={@across != @down}/>
    <Legend has_dots={run.sample.size() <= max_dots}/>
  </section>
}

view TraitChoice(label: Str, traits: [Trait], chosen: Size, on.choose: Text) {
  <select aria-label={label} value={traits[chosen].name} on.change={on.choose(value)}>
    for scheme in traits key scheme.name { <option value={scheme.name}>{scheme.name}</option> }
  </select>
}

view Picture(run: Run, laid_out: Tiling, rows: Trait, has_rows: Bool) {
  <div class="picture" class.has-rows={has_rows}>
    <div class="column-names" aria-hidden="true">
      for c, column in laid_out.columns key c {
        <span style.left="{column.span.start}%" style.width="{column.span.length}%">
          {column.name}
        </span>
      }
    </div>
    <div class="row-names" aria-hidden="true">
      for tile in laid_out.tiles if has_rows and tile.column == 0 key tile.row {
        <span style.top="{tile.down.start}%" style.height="{tile.down.length}%">
          {rows.categories[tile.row].name()}
        </span>
      }
    </div>
    <div class="field">
      for tile in laid_out.tiles key (tile.column, tile.row) {
        column = laid_out.columns[tile.column].name
        <Patch
          run={run}
          tile={tile}
          name={if has_rows { "{column}, {rows.categories[tile.row].name()}" } else { column }}
        />
      }
      for c, column in laid_out.columns[..laid_out.columns.size - 1] key c {
        <span class="target-edge" style.left="{column.target_end}%"></span>
      }
    </div>
  </div>
}

view Patch(run: Run, tile: Tile, name: Str) {
  live people = tile.responses.size.with_noun("response", "responses")
  live weight = story.times_text(tile.mean_weight)
  live summary =
    "{name}: {@people}, {@weight} on average, {story.share_text(tile.share())} of all the weight"

  // The color is at its strongest for a weight of four or a quarter.
  live strength = min(tile.mean_weight.log2().abs() / 2.0, 1.0)

  <div
    class="tile"
    class.more={tile.mean_weight > 1.0}
    role="img"
    aria-label={@summary}
    data-tip={@summary}
    style.left="{tile.across.start.round_to(2)}%"
    style.width="{tile.across.length.round_to(2)}%"
    style.top="{tile.down.start.round_to(2)}%"
    style.height="{tile.down.length.round_to(2)}%"
    style.--strength="{(100.0 * @strength).round()}%"
  >
    if run.sample.size() <= max_dots { <Dots run={run} responses={tile.responses}/> }
    if playback.step > 0 and tile.across.length > 9.0 and tile.down.length > 7.0 {
      <span class="weight">{@weight}</span>
    }
  </div>
}

// A dot's area is its response's share of the weight.
view Dots(run: Run, responses: [Size]) {
  live by_group = run.steps[playback.step].weights
  live is_share = workspace.headline?.is_share() else false

  <div class="dots">
    for at, response in responses key at {
      (x, y) = tiling.dot_place(at, responses.size)
      share = weights.multiple(@by_group[run.sample.group_of[response]]) / F64(run.sample.size())
      <i
        class.hollow={@is_share and workspace.answers[response] == 0.0}
        class.unanswered={@is_share and workspace.answers[response] is none}
        style.left="{x.round_to(2)}%"
        style.top="{y.round_to(2)}%"
        style.--size={share.sqrt().round_to(4)}
      ></i>
    }
  </div>
}

view Legend(has_dots: Bool) {
  <ul class="legend hint">
    <li>"Counts less" <span class="ramp"></span> "more"</li>
    <li><span class="dashes"></span> "Where columns should end"</li>
    if has_dots {
      <li>"Each dot is a response, sized by weight"</li>
      if workspace.headline is some(chosen) and chosen.is_share() {
        <li><i></i> {chosen.label} <i class="hollow"></i> "other answers"</li>
      }
    }
  </ul>
}
