// The changes that can be made to the plan. Each one rewinds to equal weights, since the run that
// follows from it is a new one.
import ./playback
import ./rules/editing
import ./rules/examples { Source }
import ./rules/plan { Cap, Marked, Plan, Tolerance }
import ./rules/trial { Trial }
import ./workspace

var earlier = List<Trial>()

// What the edit that gave this data did to the merges and the marks.
pub var edit_notices = List<Text>()

// Each plan that has been raked with this data, in the order that they were first tried.
pub live trials: List<Trial> = match workspace.run {
  some(run) if not @earlier.any(it => it.plan == workspace.plan) =>
    @earlier + [Trial.of(workspace.plan, run)]
  else => @earlier
}

// The caller has checked that the texts can be read.
pub fn start_over(texts: Source) { load(texts, Plan {}, "", []) }

// Keeps the total, and what it can of the plan. The caller has checked that the texts can be read.
pub fn mend(texts: Source) {
  if texts.responses == workspace.source.responses and texts.shares == workspace.source.shares {
    return
  }

  edited = workspace.read(texts) catch _ { panic("the texts can be read") }
  before = copy workspace.plan
  changes = editing.merge_changes(before, edited) + editing.mark_changes(before, edited)
  load(texts, editing.kept_plan(before, edited), copy workspace.typed_total, changes)
}

fn load(texts: Source, chosen: Plan, total: Text, changes: List<Text>) {
  (@earlier, @edit_notices) = ([], changes)
  workspace.load(texts, chosen, total)
  playback.go_to(0)
}

pub fn switch_to(next: Plan) {
  if next == workspace.plan { return }
  @earlier = @trials
  workspace.use_plan(next)
  playback.go_to(0)
}

pub fn merge(trait_name: Str, members: [Text]) {
  var next = copy workspace.plan
  next.merge(trait_name, members)
  switch_to(next)
}

pub fn split(trait_name: Str, members: [Text]) {
  var next = copy workspace.plan
  next.split(trait_name, members)
  switch_to(next)
}

// The caller has checked that the answer can be marked.
pub fn mark(marked: Marked) {
  var next = copy workspace.plan
  next.mark(marked)
  switch_to(next)
}

pub fn unmark(marked: Marked) {
  switch_to(Plan { ..workspace.plan, marks: workspace.marks.filter(other => other != marked) })
}

pub fn set_cap(cap: Cap?) { switch_to(Plan { ..workspace.plan, cap }) }

pub fn set_tolerance(tolerance: Tolerance) { switch_to(Plan { ..workspace.plan, tolerance }) }

// Going back to the order that was pasted gives the same plan as never having left it. That plan
// names its order only if it was chosen, and an edit then pasted the traits in the same one.
pub fn set_order(names: List<Text>) {
  is_as_pasted =
    names == workspace.study.trait_names() and not @trials.any(it => it.plan.order == names)
  switch_to(Plan { ..workspace.plan, order: if is_as_pasted { [] } else { names } })
}

pub fn undo_merges() { switch_to(Plan { ..workspace.plan, merges: [] }) }
