// The final weights: how unequal they are, and which groups have the largest.
import extra/data_table
import ../rules/formats
import ../rules/plan { Cap }
import ../rules/raking { Run }
import ../rules/ranking { Ranked }

pub view Heaviest(run: Run) {
  live ranked = ranking.rank(run.sample, run.final_weights())
  live size = run.sample.size()
  live tenth = @size.ceil_div(10)

  <section class="panel heaviest" aria-label="Who ends up counting most">
    <hgroup>
      <h2>"Who ends up counting most"</h2>
      <p class="summary">
        "After the last step, the heaviest {@tenth.with_commas()} of {@size.with_noun("response", "responses")} "
        if @tenth == 1 { "holds " } else { "hold " }
        <b>{formats.share_text(ranking.share_of_heaviest(@ranked, @tenth))}</b>
        " of the weight."
      </p>
    </hgroup>
    <Skyline ranked={@ranked} size={@size} cap={run.cap}/>
    <Groups ranked={@ranked} traits={run.sample.traits.map(scheme => scheme.name).join(" · ")}/>
  </section>
}

// Every response side by side, heaviest first. The picture's units are responses and weights.
view Skyline(ranked: [Ranked], size: Size, cap: Cap?) {
  live tallest = ranked[0].weight
  live above = ranked.filter(group => group.weight > 1.0)

  <figure>
    <div class="plot">
      <svg
        viewBox="0 {-@tallest} {size} {@tallest}"
        preserveAspectRatio="none"
        role="img"
        aria-label="Every response's weight, heaviest first"
      >
        <polygon class="above" points={outline(@above, 0)}/>
        <polygon
          class="below"
          points={outline(ranked[@above.size..], @above.sum(group => group.responses))}
        />
      </svg>
      if @tallest > 1.25 {
        <span class="level" style.bottom="100%">
          if cap is some(tenths) and @tallest == F64(tenths) / 10.0 {
            "Capped at {plan.cap_text(tenths)}"
          } else {
            "Largest {formats.times_text(@tallest)}"
          }
        </span>
      }
      <span class="level" style.bottom="{100.0 / @tallest}%">"Average ×1"</span>
    </div>
    <figcaption class="hint">
      "Every response's weight, from the heaviest to the lightest"
    </figcaption>
  </figure>
}

fn outline(groups: [Ranked], start: Int) -> Text {
  var x = start, points = "{start},0"
  for group in groups {
    y = (-group.weight).round_to(3)
    points.add(" {x},{y} {x + group.responses},{y}")
    x += group.responses
  }

  "{points} {x},0"
}

view Groups(ranked: List<Ranked>, traits: Str) {
  var query = data_table.Query { page_size: 6 }

  live columns = [
    data_table.column("name", "Group", cell_class: "wrap"),
    data_table.column("responses", "Responses", searchable: false),
    data_table.column("weight", "Weight each", searchable: false),
    data_table.column("share", "Of all weight", searchable: false),
  ]
  live groups = data_table.table(
    ranked,
    row => "{row.group}",
    @columns,
    @query,
    default_sort: "-weight",
    on.query: @query = value,
  )

  <data_table.Search table={@groups} label="Find a group: {traits}"/>
  <data_table.Table table={@groups} label="Groups" class="groups">
    view cell(row, field) {
      match field {
        "weight" => <b>{formats.times_text(row.weight)}</b>
        "share" => "{formats.share_text(row.share)}"
        else => "{@groups.cell_text(row, field)}"
      }
    }
  </data_table.Table>
  <data_table.Footer table={@groups}/>
}
