// The plans that have been tried on this data, side by side, with a way back to each.
import fields
import extra/data_table
import ../planning
import ../rules/fit
import ../rules/formats
import ../rules/trial { Trial }
import ../workspace

data Line {
  number: Int,
  description: Text,
  is_converged: Bool,
  verdict: Text,
  estimate: F64?,
  estimate_text: Text,
  effective_size: F64,
  largest: F64,
}

Line is fields.Fields

const columns = [
  data_table.column("description", "Plan", cell_class: "wrap"),
  data_table.column("is_converged", "Result"),
  data_table.column("estimate", "Estimate"),
  data_table.column("effective_size", "Effective sample size"),
  data_table.column("largest", "Largest weight"),
  data_table.column("number", "Rewind", sortable: false),
]

pub view Trials() {
  live trials = planning.trials
  live lines = List.filled_by(@trials.size, at => line_of(@trials[at], at))
  live compared = data_table.table(@lines, line => "{line.number}", columns)

  <section class="panel trials" aria-label="What you've tried">
    <hgroup>
      <h2>"What you've tried"</h2>
      <p class="hint">
        "Capping and merging usually buy precision, at the risk of some bias. Each plan that you try is added here."
      </p>
    </hgroup>
    <data_table.Table table={@compared} label="Plans">
      view cell(line, field) { <Cell line={line} field={field}/> }
    </data_table.Table>
    if @compared.page_count > 1 {
      <data_table.Footer table={@compared} label="Pages of plans"/>
    }
  </section>
}

fn line_of(tried: Trial, number: Int) -> Line {
  estimate = if workspace.answers is some(headline) {
    tried.estimate(headline, workspace.study.survey)
  } else {
    none
  }

  Line {
    number,
    description: tried.description,
    is_converged: tried.verdict == :converged,
    verdict: tried.verdict.label,
    estimate: estimate?.0,
    estimate_text: estimate.map(((value, notation)) => notation.value_text(value)) else "—",
    effective_size: tried.effective_size,
    largest: fit.largest_weight(tried.by_response),
  }
}

view Cell(line: Line, field: Str) {
  match field {
    "description" => "{line.description}"
    "is_converged" => <span
      class="status"
      class.success={line.is_converged}
      class.danger={not line.is_converged}
    >
      {line.verdict}
    </span>
    "estimate" => if workspace.headline is not none { "{line.estimate_text}" }
    "effective_size" => "{formats.count_text(line.effective_size)}"
    "largest" => "{formats.times_text(line.largest)}"
    else => if planning.trials.get(line.number) is some(tried) and tried.plan != workspace.plan {
      <button
        class="small"
        aria-label="Go back to {line.description}"
        on.click={planning.switch_to(tried.plan)}
      >
        "Go back to this"
      </button>
    } else {
      <span class="badge primary">"In use"</span>
    }
  }
}
