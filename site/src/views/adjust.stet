// The controls for the plan: the cap, the tolerance, the order of the traits, merges and marks.
import extra/sortable { Sortable }
import ../planning
import ../rules/fit { CategoryFit }
import ../rules/formats
import ../rules/plan { Cap, Tolerance }
import ../rules/raking { Run }
import ../rules/story
import ../workspace
import ./marks { MarkForm, MarkList }

const usual_caps: List<Cap> = [30, 40, 50, 80]
const tolerances: List<Tolerance> = [100, 1000, 5000, 10_000]

// The usual rule of thumb is 5% of the sample, but a large category isn't thin for having many
// others beside it.
fn is_thin(respondents: Size, sample_size: Size) -> Bool {
  respondents * 20 < sample_size and respondents < 30
}

pub view Adjust(run: Run) {
  live names = run.sample.traits.map(scheme => scheme.name)
  live ending = story.caption(run, workspace.fits, run.last_step())

  fn reorder(move: sortable.Move<Text>) {
    var order = copy @names
    move.apply(edit order, name => name)
    planning.set_order(order)
  }

  <section class="panel adjust" aria-label="Rewind and adjust">
    <hgroup>
      <h2>"Rewind and adjust"</h2>
      <p class="hint">"Any change rewinds to equal weights, and rakes again."</p>
    </hgroup>
    <CapChoice cap={run.cap}/>
    <div class="setting">
      <h3>"Tolerance"</h3>
      <div class="segmented" role="group" aria-label="Tolerance">
        for tolerance in tolerances {
          <button
            aria-label="Within {formats.tolerance_text(tolerance)}"
            aria-pressed={run.tolerance == tolerance}
            on.click={planning.set_tolerance(tolerance)}
          >
            {fit.percent(tolerance).without_exponent()}
          </button>
        }
      </div>
      <span class="hint">"percentage points"</span>
    </div>
    <p class="ending" class.off={run.ending != :converged} role="status">
      <strong>"{@ending.title}."</strong> " {@ending.detail}"
    </p>
    <hgroup>
      <h3>"Merge thin categories"</h3>
      <p class="hint">
        "Tick two or more to merge them. Drag a trait to change when it's matched."
      </p>
    </hgroup>
    <Sortable
      items={@names}
      id={name => name}
      name={name => name}
      label="Traits"
      by_handle_only={true}
      on.move={reorder(value)}
    >
      view row(name) {
        if @names.find(name) is some(t) { <Merger run={run} t={t} key={run.sample.traits[t]}/> }
      }
    </Sortable>
    <hgroup>
      <h3>"Codes for no answer"</h3>
      <p class="hint">
        "A blank, “.”, NA or N/A is no answer already. Mark your own codes, column by column."
      </p>
    </hgroup>
    <MarkForm/>
    <MarkList/>
  </section>
}

view CapChoice(cap: Cap?) {
  var typed = ""
  var is_refused = false

  live offered = Set.of(usual_caps + (cap.map(it => [it]) else [])).keys().sorted()

  fn choose(chosen: Cap?) {
    (@typed, @is_refused) = ("", false)
    planning.set_cap(chosen)
  }

  fn submit() {
    if plan.read_cap(@typed) is some(chosen) { choose(chosen) } else { @is_refused = true }
  }

  <div class="setting">
    <h3>"Cap weights"</h3>
    <div class="segmented" role="group" aria-label="Cap">
      <button aria-pressed={cap is none} on.click={choose(none)}>"No cap"</button>
      for choice in @offered {
        <button
          aria-label="Cap at {plan.cap_text(choice)}"
          aria-pressed={cap == choice}
          on.click={choose(choice)}
        >
          {plan.cap_text(choice)}
        </button>
      }
    </div>
    <form on.submit={submit()}>
      <input
        aria-label="Another cap"
        placeholder="Other"
        inputmode="decimal"
        aria-invalid={@is_refused}
        value={edit @typed}
      />
      <button aria-label="Set the cap" disabled={@typed.is_blank()}>"Set"</button>
    </form>
  </div>
  if @is_refused {
    <p class="danger" role="alert">
      "A cap is a multiple of the average weight, from 1 to 100, such as 4.5."
    </p>
  }
}

view Merger(run: Run, t: Size) {
  var ticked = Set<Size>()

  live scheme = run.sample.traits[t]

  fn merge() {
    planning.merge(@scheme.name, @ticked.keys().flat_map(c => @scheme.categories[c].members))
  }

  <div class="merger" role="group" aria-label="Categories of {@scheme.name}">
    <header>
      <h4>{@scheme.name}</h4>
      if @ticked.size >= 2 {
        <button class="primary small" aria-label="Merge in {@scheme.name}" on.click={merge()}>
          "Merge these {@ticked.size}"
        </button>
      }
    </header>
    <div class="chips">
      for c, category in workspace.fits[0][t].categories key c {
        members = @scheme.categories[c].members
        is_flagged = is_thin(category.respondents, run.sample.size())
        <span class="category" class.thin={is_flagged}>
          <Tick
            trait_name={@scheme.name}
            category={category}
            is_ticked={@ticked.has(c)}
            on.toggle={if value { _ = @ticked.add(c) } else { _ = @ticked.swap_remove(c) }}
          />
          if is_flagged { <em>"thin"</em> }
          if members.size > 1 {
            <button
              class="link"
              aria-label="Split {@scheme.name}: {category.name}"
              on.click={planning.split(@scheme.name, members)}
            >
              "Split"
            </button>
          }
        </span>
      }
    </div>
  </div>
}

view Tick(trait_name: Str, category: CategoryFit, is_ticked: Bool, on.toggle: Bool) {
  <label>
    <input
      type="checkbox"
      aria-label="{trait_name}: {category.name}"
      checked={is_ticked}
      on.change={on.toggle(checked)}
    />
    {category.name}
    <small>{category.respondents.with_commas()}</small>
  </label>
}
