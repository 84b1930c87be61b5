// The mosaic of groups, with a dot for each response.
import ../playback
import ../rules/formats
import ../rules/raking { Run }
import ../rules/study { Trait }
import ../rules/tiling { Column, Row, Tile, Tiling }
import ../rules/weights
import ../workspace
import ./tips

// With more responses than this, the dots would be specks.
const max_dots = 2000

// A browser takes seconds to lay out each frame of thousands of tiles on the move.
const max_gliding = 500

// The names of more columns than this are turned on end, as they always are on a phone.
const max_level_names = 5

// The mosaic is always tall enough for this many lines of rows' names, and grows if there are more.
const least_lines = 23

pub view Mosaic(run: Run) {
  var across_name = ""
  var down_name = ""

  live traits = run.sample.traits
  live across = @traits.find_where(it => it.name == @across_name) else 0
  live down = @traits.find_where(it => it.name == @down_name) else (@across + 1) % @traits.size
  live tiles = tiling.lay_out(run.sample, run.steps[playback.step].weights, @across, @down)

  <section class="panel mosaic" aria-label="Mosaic">
    <header>
      <h2>"Who the survey speaks for"</h2>
      if @traits.size > 1 {
        <div class="axes">
          <TraitChoice
            label="Columns"
            traits={@traits}
            chosen={@across}
            on.choose={@across_name = value}
          />
          "by"
          <TraitChoice label="Rows" traits={@traits} chosen={@down} on.choose={@down_name = value}/>
        </div>
      }
    </header>
    <div class="frame" style.--columns={@tiles.columns.size}>
      <Picture run={run} laid_out={@tiles} rows={@traits[@down]} has_rows={@across != @down}/>
    </div>
    <Legend
      has_dots={run.sample.size() <= max_dots}
      has_unanswered={@tiles.tiles.any(tile => tile.is_unanswered)}
      has_absent_rows={@tiles.rows.any(row => row.first_tile is none)}
    />
  </section>
}

view TraitChoice(label: Str, traits: [Trait], chosen: Size, on.choose: Text) {
  <select aria-label={label} value={traits[chosen].name} on.change={on.choose(value)}>
    for scheme in traits key scheme.name { <option value={scheme.name}>{scheme.name}</option> }
  </select>
}

view Picture(run: Run, laid_out: Tiling, rows: Trait, has_rows: Bool) {
  var last_focused = 0

  // Tab stops at just one tile, and the arrows go on from there.
  live current = min(@last_focused, laid_out.tiles.size - 1)
  live lines = max(least_lines, laid_out.rows.sum(row => row.lines.size))

  task close_stale_tooltip {
    restart on laid_out

    await next_draw()
    tips.close_if_stale()
  }

  fn move_focus(by: Int) {
    Window.focus("tile-{(@current + by).clamp(0, laid_out.tiles.size - 1)}")
  }

  <div
    class="picture"
    class.has-rows={has_rows}
    class.still={laid_out.tiles.size > max_gliding}
    style.--lines={@lines}
  >
    <ColumnNames columns={laid_out.columns}/>
    if has_rows { <RowNames rows={laid_out.rows} room={@lines}/> }
    <div
      class="field"
      role="group"
      aria-label="Tiles"
      on.keydown.left.prevent={move_focus(-1)}
      on.keydown.up.prevent={move_focus(-1)}
      on.keydown.right.prevent={move_focus(1)}
      on.keydown.down.prevent={move_focus(1)}
    >
      for at, tile in laid_out.tiles key (tile.column, tile.row) {
        column = laid_out.columns[tile.column].name
        <Patch
          run={run}
          tile={tile}
          name={if has_rows { "{column}, {rows.name_at(tile.row)}" } else { column }}
          id="tile-{at}"
          tabindex={if at == @current { 0 } else { -1 }}
          on.focus={@last_focused = at}
        />
      }
      for c, column in laid_out.columns[..laid_out.columns.size - 1] key c {
        <span class="target-edge" style.left="{column.target_end}%"></span>
      }
    </div>
  </div>
}

// Every column is named, however narrow it is, with a line from its name down to it.
view ColumnNames(columns: [Column]) {
  live is_upright = columns.size > max_level_names
  live spans =
    tiling.name_spans(columns.map(it => it.span.length), if @is_upright { 7.0 } else { 14.0 })
  live lines = List.filled_by(columns.size, c => {
    "M{@spans[c].middle().to_fixed(2)} 0v1L{columns[c].span.middle().to_fixed(2)} 8v2"
  })

  <div class="column-names" class.upright={@is_upright} aria-hidden="true">
    <div class="slots">
      for c, column in columns key c {
        <div style.width="{@spans[c].length}%"><span>{column.name}</span></div>
      }
    </div>
    <svg class="leaders" viewBox="0 0 100 10" preserveAspectRatio="none">
      <path d={@lines.join("")}/>
    </svg>
  </div>
}

// Every row is named in full, with a line from its name to its tile in the first column, if any.
view RowNames(rows: [Row], room: Int) {
  live spans = tiling.row_spans(rows, room)
  live lines = List.filled_by(rows.size, r => match rows[r].first_tile {
    some(tile) => "M0 {@spans[r].middle().to_fixed(3)}h1L8 {tile.middle().to_fixed(3)}h2"
    none => ""
  })

  <div class="row-names" aria-hidden="true">
    for r, row in rows key r {
      <span
        class.muted={row.first_tile is none}
        style.top="{@spans[r].start}%"
        style.height="{@spans[r].length}%"
      >
        {row.lines.join("\n")}
      </span>
    }
    <svg class="row-leaders" viewBox="0 0 10 100" preserveAspectRatio="none">
      <path d={@lines.join("")}/>
    </svg>
  </div>
}

view Patch(run: Run, tile: Tile, name: Str, ...div) {
  live people = tile.responses.size.with_noun("response", "responses")
  live weight = formats.times_text(tile.mean_weight)
  live summary =
    "{name}: {@people}, {@weight} on average, {formats.share_text(tile.share())} of all the weight"

  // The color is at its strongest for a weight of four or a quarter.
  live strength = min(tile.mean_weight.log2().abs() / 2.0, 1.0)

  <div
    class="tile"
    class.more={tile.mean_weight > 1.0}
    class.no-answer={tile.is_unanswered}
    role="img"
    aria-label={@summary}
    data-tip={@summary}
    style.left="{tile.across.start.round_to(2)}%"
    style.width="{tile.across.length.round_to(2)}%"
    style.top="{tile.down.start.round_to(2)}%"
    style.height="{tile.down.length.round_to(2)}%"
    style.--strength="{(100.0 * @strength).round()}%"
    ...
  >
    if run.sample.size() <= max_dots { <Dots run={run} responses={tile.responses}/> }
    // Such a tile is tall enough on any screen, and the style sheet finds if it's wide enough.
    if playback.step > 0 and tile.across.length > 9.0 and tile.down.length > 7.0 {
      <div class="spare" style.--letters={@weight.char_count()}>
        <span class="weight">{@weight}</span>
      </div>
    }
  </div>
}

// A dot is the round end of a very short line, so it stays round however its tile is stretched.
// Dots that look alike share a path, which is much quicker to animate than an element for each.
view Dots(run: Run, responses: [Size]) {
  live clusters = match workspace.answers {
    some(answers) if answers.outcome.is_share() =>
      tiling.scatter(run.sample, responses, answers.values)
    else => tiling.scatter(run.sample, responses, [])
  }

  live by_group = run.steps[playback.step].weights

  <svg class="dots" viewBox="0 0 100 100" preserveAspectRatio="none" aria-hidden="true">
    for cluster in @clusters key (cluster.group, cluster.look) {
      // A dot's area is its response's share of the weight.
      size =
        (weights.multiple(@by_group[cluster.group]) / F64(run.sample.size())).sqrt().round_to(4)
      <path class="dot-{cluster.look.name}" d={cluster.path} style.--size={size}/>
      if cluster.look == :hollow {
        <path class="hole" d={cluster.path} style.--size={size}/>
      }
    }
  </svg>
}

view Legend(has_dots: Bool, has_unanswered: Bool, has_absent_rows: Bool) {
  <ul class="legend hint">
    <li>"Counts less" <span class="ramp"></span> "more"</li>
    <li><span class="dashes"></span> "Where columns should end"</li>
    if has_unanswered { <li><span class="swatch no-answer"></span> "No answer"</li> }
    if has_absent_rows { <li>"A row with no line has nobody in the first column"</li> }
    if has_dots {
      <li>"Each dot is a response, sized by weight"</li>
      if workspace.headline is some(chosen) and chosen.is_share() {
        <li><i></i> {chosen.label} <i class="hollow"></i> "other answers"</li>
      }
    }
  </ul>
}
