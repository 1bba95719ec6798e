// The check that editing a change's options undoes no repair.
import error
import ./model { Shape }
import ./state { Change, State }
import ./steps { ChangeType, Plan, Rows, Step }
import ./trial

// Call this before a change's steps are replaced. A step's own repairs beat its options, but new
// options can also alter the value that a later step meets, which a repair may have been made for.
// Fails with 409 if they would take such a repair out of use.
pub fn require_still_used(state: State, id: Str, earlier: Change, edited: Change) {
  if state.change_repairs_revision(id) == 0 { return }

  // Adding or dropping a step may leave a repair unused, and that's allowed. So the new steps are
  // compared with themselves under the earlier options, and not with the earlier steps.
  now = state.migration(edited)
  var unedited = copy edited
  for content_type, earlier_steps in earlier.steps {
    if now.plans.get(content_type) is some(plan) {
      unedited.steps[content_type] = with_earlier_options(plan, earlier_steps)
    }
  }

  if unedited == edited { return }

  was = state.migration(unedited)
  for item in trial.affected_items(state, now) {
    if not state.repairs.has((id, item.id)) { continue }
    if not was.plans.has(item.content_type) { panic("both have steps for the same types") }
    still_used = trial.convert_item(state, id, now, item).repairs_used
    if not trial.convert_item(state, id, was, item).repairs_used.all(it => still_used.has(it)) {
      failure = error.conflict("These options would undo a repair.", code: "repair_in_use")
      fail error.with_field(failure, item.path())
    }
  }
}

// Returns the plan's steps, with each that's among the earlier ones given the options that it had
// there, as far as those fit its field now. Equal steps are paired in order.
fn with_earlier_options(plan: Plan, earlier: [Step]) -> List<Step> {
  var steps = copy plan.steps, unmatched = copy earlier
  for at, step in plan.steps {
    found = unmatched.find_where(it => it.is_same_as(step)) else continue
    steps[at] = without_outgrown_options(unmatched.remove(found), plan.shapes[at])
  }

  steps
}

// Drops the options that were written for a field of another kind. Formats and a separator are only
// for a text, but some rows may still fit.
fn without_outgrown_options(step: Step, shape: Shape) -> Step {
  if step.misfit(shape) is none { return step }
  :change_type(change) = step else return step.without_options()
  rows = change.values else return step.without_options()
  fitting = rows.filter(row => row.fits(shape[change.field].kind, change.to))
  :change_type(ChangeType { field: change.field, to: change.to, values: Rows.of(fitting) })
}
