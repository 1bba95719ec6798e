// Showing an entry in an earlier shape, by undoing the steps that were published since.
import ./casts { cast_exactly }
import ./model { Fields, Shape, Value }
import ./steps { Plan, Split, Step }

// Returns the plan that leads from `old_shape` through those steps that affect its fields, or none
// if one of them can't be undone. A field that was added later is nothing to an older app, so
// whatever has happened to it doesn't count.
pub fn plan_since(old_shape: Shape, later_steps: [Step]) -> Plan? {
  var shape = copy old_shape, relevant = List<Step>()
  for step in later_steps {
    if not shape.has(step.field()) { continue }
    if step is :remove(_) { return none }
    shape = step.reshape(shape)
    relevant.push(step)
  }

  Plan(old_shape, relevant) catch _ {
    panic("published steps fit the shape that they started from")
  }
}

// Returns the fields in the plan's first shape, or none if they don't fit it. That can happen to
// an entry that was written later, as when it has no value for a field that used to be required.
pub fn restore(plan: Plan, current: Fields) -> Fields? {
  claim if result is some(restored) {
    model.is_well_typed(plan.shapes[0], restored) and model.is_complete(plan.shapes[0], restored)
  }

  var fields = current.filter((name, _) => plan.final_shape().has(name))
  for at, step in reverse plan.steps {
    if not undo(step, plan.shapes[at], edit fields) { return none }
  }

  if model.satisfies(plan.shapes[0], fields) { fields } else { none }
}

// `shape` is the shape before the step. Returns false if a value can't be converted back.
fn undo(step: Step, shape: Shape, edit fields: Fields) -> Bool {
  match step {
    :add(add) => fields.swap_remove(add.field)
    :remove(_) | :make_required(_) | :make_optional(_) => {}
    :rename(rename) => if fields.swap_remove(rename.to) is some(value) {
      fields[rename.field] = value
    }
    :split(split) => join_parts(split, edit fields)
    :change_type(change) => if fields.swap_remove(change.field) is some(value) {
      fields[change.field] =
        cast_exactly(value, change.to, shape[change.field].kind) else return false
    }
  }

  true
}

fn join_parts(split: Split, edit fields: Fields) {
  first = fields.swap_remove(split.first)
  second = fields.swap_remove(split.second)
  fields[split.field] = match (first, second) {
    (some(:text(before)), some(:text(after))) => Value.text(before + split.separator + after)
    (some(only), none) | (none, some(only)) => only
    (none, none) => return
    else => panic("both parts of a split are text")
  }
}
