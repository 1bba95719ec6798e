// Showing an entry in an earlier shape, by undoing the steps that were published since.
part round_trip

import ./accounting { Stages, accounts_for_all, fills, has_trouble, is_carried }
import ./casts { for_older_app, read_value, write_back }
import ./conversion { Conversion }
import ./model { Fields, Shape, Value }
import ./steps { Plan, Split, Step }

// Returns the plan that leads from `old_shape` through those steps that affect its fields, or none
// if one of them removes a field that's required at that step. A field that was added later is
// nothing to an older app, so whatever has happened to it doesn't count.
pub fn plan_since(old_shape: Shape, later_steps: [Step]) -> Plan? {
  claim if result is some(plan) { identical(plan.shapes[0], old_shape) }
  claim result is not none or later_steps.any(step => step is :remove(_))

  // Removing an optional field never shuts an older app out.
  claim every full: Plan {
    if is_history(full, old_shape, later_steps) and result is none {
      removes_required(full, later_steps.size)
    }
  }

  // Unless a field was added, removing a required one always does, and otherwise every step is
  // kept.
  claim every full: Plan {
    if is_whole_history(full, old_shape, later_steps) {
      if removes_required(full, later_steps.size) {
        result is none
      } else {
        result is some(plan) and plan.steps == later_steps
      }
    }
  }

  var shape = copy old_shape, relevant = List<Step>()
  for at, step in later_steps {
    invariant every full: Plan {
      if is_whole_history(full, old_shape, later_steps) {
        relevant == later_steps[..at]
          and identical(shape, full.shapes[at])
          and not removes_required(full, at)
      }
    }

    invariant every full: Plan {
      if is_history(full, old_shape, later_steps) { is_part_of(shape, full.shapes[at]) }
    }

    field = shape.get(step.field()) else continue
    if step is :remove(_) and field.required { return none }
    shape = step.reshape(shape)
    relevant.push(step)
  }

  Plan(old_shape, relevant) catch _ {
    panic("published steps fit the shape that they started from")
  }
}

spec fn is_history(full: Plan, old_shape: Shape, steps: [Step]) -> Bool {
  identical(full.shapes[0], old_shape) and full.steps == steps
}

spec fn is_whole_history(full: Plan, old_shape: Shape, steps: [Step]) -> Bool {
  is_history(full, old_shape, steps) and every step in steps { step is not :add(_) }
}

// One of the first `count` steps removes a field that's required at that step.
spec fn removes_required(plan: Plan, count: Int) -> Bool {
  any at, step in plan.steps {
    at < count
      and step is :remove(remove)
      and plan.shapes[at].get(remove.field) is some(field)
      and field.required
  }
}

spec fn is_part_of(shape: Shape, whole: Shape) -> Bool {
  every name: Text {
    if shape.has(name) { whole.get(name) == shape.get(name) }
  }
}

// Returns the fields in the plan's first shape, or none if they don't fit it. That can happen to
// an entry that was written later, as when it has no value for a field that used to be required.
pub fn restore(plan: Plan, current: Fields) -> Fields? {
  claim if result is some(restored) {
    model.is_well_typed(plan.shapes[0], restored) and model.is_complete(plan.shapes[0], restored)
  }

  // The result is what undoing every step leaves. An entry is refused only for a value that can't
  // be converted back, or for the lack of a required one.
  claim if is_well_typed_so_far(plan.final_shape(), current) {
    any trail: Stages {
      is_trail(plan, current, trail.list) and ends_in(plan, trail.list, result)
    }
  }

  var fields = current.filter((name, _) => plan.final_shape().has(name))
  spec var trail: List<Fields> = [fields]
  for at, step in reverse plan.steps {
    invariant trail.size == plan.steps.size - at + 1 and identical(trail[trail.size - 1], fields)
    invariant if is_well_typed_so_far(plan.final_shape(), current) {
      is_trail(plan, current, trail) and model.is_well_typed(plan.shapes[at], fields)
    }

    spec so_far = Stages { list: trail }
    if not undo(step, plan.shapes[at], edit fields) {
      prove if is_well_typed_so_far(plan.final_shape(), current) {
        is_trail(plan, current, so_far.list) and ends_in(plan, so_far.list, none)
      }

      return none
    }

    spec trail = trail + [fields]
  }

  spec whole = Stages { list: trail }
  prove if is_well_typed_so_far(plan.final_shape(), current) { is_trail(plan, current, whole.list) }
  if model.satisfies(plan.shapes[0], fields) { fields } else { none }
}

// Those values that the shape has a field for are of the right kind.
spec fn is_well_typed_so_far(shape: Shape, fields: Fields) -> Bool {
  every name: Text {
    if fields.get(name) is some(value) and shape.get(name) is some(field) {
      field.kind.accepts(value)
    }
  }
}

// The trail starts with the values that the plan has fields for, and undoes a step at a time.
spec fn is_trail(plan: Plan, current: Fields, trail: [Fields]) -> Bool {
  1 <= trail.size <= plan.steps.size + 1
    and (every name: Text {
      trail[0].get(name) == if plan.final_shape().has(name) { current.get(name) } else { none }
    })
    and every undone in 1..trail.size {
      is_undone(
        plan.steps[plan.steps.size - undone],
        plan.shapes[plan.steps.size - undone],
        trail[undone - 1],
        trail[undone],
      )
    }
}

spec fn ends_in(plan: Plan, trail: [Fields], restored: Fields?) -> Bool {
  last = trail.last() else return false
  at = plan.steps.size - trail.size
  if at >= 0 {
    return restored is none and is_stuck(plan.steps[at], plan.shapes[at], last)
  }

  if model.is_complete(plan.shapes[0], last) {
    identical(restored, some(last))
  } else {
    restored is none
  }
}

spec fn is_stuck(step: Step, shape: Shape, after: Fields) -> Bool {
  step is :change_type(change)
    and after.get(change.field) is some(value)
    and shape.get(change.field) is some(field)
    and for_older_app(change, field.kind, value) is none
}

// The step's field has all that the step's results hold in `after`, and the other fields are kept.
spec fn is_undone(step: Step, shape: Shape, after: Fields, before: Fields) -> Bool {
  value = before.get(step.field())
  has_value_back = match step {
    :add(_) | :remove(_) => value is none
    :rename(rename) => value == after.get(rename.to)
    :split(split) => match (after.get(split.first), after.get(split.second)) {
      (some(:text(first)), some(:text(second))) =>
        value is some(:text(whole)) and whole == first + split.separator + second
      (only, none) | (none, only) => value == only
      else => false
    }
    :change_type(change) => if after.get(change.field) is some(converted) {
      shape.get(change.field) is some(field)
        and value is some(back)
        and write_back(change, field.kind, converted) == some(back)
        and (change.date_formats is not none or read_value(change, back) == some(converted))
    } else {
      value is none
    }
    else => value == after.get(step.field())
  }

  has_value_back and every name: Text {
    name == step.field()
      or before.get(name) == if fills(step, name) { none } else { after.get(name) }
  }
}

// `shape` is the shape before the step. Returns false if a value can't be converted back.
fn undo(step: Step, shape: Shape, edit fields: Fields) -> Bool {
  proved require step.misfit(shape) is none
  claim result == not is_stuck(step, shape, old fields)
  claim if result and model.is_well_typed(step.reshape(shape), old fields) {
    is_undone(step, shape, old fields, fields) and model.is_well_typed(shape, fields)
  }

  match step {
    :add(add) => fields.swap_remove(add.field)
    :remove(_) | :make_required(_) | :make_optional(_) => {}
    :rename(rename) => if fields.swap_remove(rename.to) is some(value) {
      fields[rename.field] = value
    }
    :split(split) => join_parts(split, edit fields)
    :change_type(change) => if fields.swap_remove(change.field) is some(value) {
      fields[change.field] =
        for_older_app(change, shape[change.field].kind, value) else return false
    }
  }

  true
}

fn join_parts(split: Split, edit fields: Fields) {
  first = fields.swap_remove(split.first)
  second = fields.swap_remove(split.second)
  fields[split.field] = match (first, second) {
    (some(:text(before)), some(:text(after))) => Value.text(before + split.separator + after)
    (some(only), none) | (none, some(only)) => only
    (none, none) => return
    else => panic("both parts of a split are text")
  }
}
