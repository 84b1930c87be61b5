// The data, the plan for raking it, and everything that follows from those two.
import json
import storage
import ./rules/answers { Answers }
import ./rules/attempt { rake }
import ./rules/estimate { Estimate }
import ./rules/examples { Source }
import ./rules/fit { TraitFit }
import ./rules/notices
import ./rules/outcome { Outcome }
import ./rules/pasted { Unreadable }
import ./rules/plan { Plan }
import ./rules/population
import ./rules/raking { Run }
import ./rules/sample { Obstacle }
import ./rules/study { Study }
import ./rules/survey { Survey }

// The data lasts through a reload, but goes with the tab, since it's other people's answers.
live saved_source = storage.slot(
  "source",
  examples.water_survey(),
  area: :session,
  from_text: restore,
  shows_notice: false,
)

live saved_plan = storage.slot("plan", Plan {}, area: :session, shows_notice: false)
live saved_total = storage.slot("total", Text(""), area: :session, shows_notice: false)

// The saved plan and total belong to the saved data, so those for any other data stay out of
// storage.
live is_source_saved = not @saved_source.has_failed and not @saved_source.is_unreadable
var unsaved_plan = Plan {}
var unsaved_total = ""

pub live source = @saved_source.value
pub live is_lost = @saved_source.is_unreadable and not @saved_source.has_failed
pub live is_unsaved = @saved_source.has_failed or @saved_plan.has_failed or @saved_total.has_failed
pub live plan = if @is_source_saved { @saved_plan.value } else { @unsaved_plan }
pub live marks = @plan.marks
var outcome_label = ""

// The population total is kept as it was typed, since other data or another plan may refuse it.
pub live typed_total = if @is_source_saved { @saved_total.value } else { @unsaved_total }

pub live study = read(@source) catch _ { panic("only data that can be read is kept") }

pub live reading_notices = notices.of_reading(@study)

live attempted = rake(@study, @plan)

// There's no run while a category stops the process.
pub live run: Run? = if @attempted is :raked(run) { run } else { none }
pub live obstacles: List<Obstacle> = if @attempted is :stopped(found) { found } else { [] }
pub live fits: List<List<TraitFit>> = @run.map(it => fit.of_run(it)) else []

pub live outcomes = outcome.choices(@study, @marks)
live opening = outcome.opening(@outcomes, @study.survey)
pub live headline: Outcome? = @outcomes.first_where(it => it.label == @outcome_label) else @opening

pub live answers: Answers? = @headline.map(it => Answers.read(it, @study.survey, @marks))

// The estimate at each step, if there's something to estimate.
pub live estimates: List<Estimate> = if @run is some(run) and @answers is some(answers) {
  estimate.over_run(run, answers.values)
} else {
  []
}

pub fn load(texts: Source, chosen: Plan, total: Text) {
  @saved_source.set(texts)
  use_plan(chosen)
  type_total(total)
}

pub fn use_plan(next: Plan) {
  if @is_source_saved { @saved_plan.set(next) } else { @unsaved_plan = next }
}

pub fn type_total(typed: Text) {
  if @is_source_saved { @saved_total.set(typed) } else { @unsaved_total = typed }
}

pub fn choose_outcome(label: Str) { @outcome_label = label }

pub fn read(texts: Source) -> Study fails Unreadable {
  Study(Survey.read(texts.responses), population.read(texts.shares))
}

fn restore(saved: Str) -> Source? {
  texts = try json.try_decode<Source>(saved)
  _ = read(texts) catch _ { return none }
  texts
}
