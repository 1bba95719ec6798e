// What a conversion owes each value that it's given. Only claims use this.
import ./casts { read_exactly, read_value, write_back }
import ./conversion { Conversion, Finding, Status }
import ./model { Fields, Shape, Value }
import ./repair_matching { Repair, greatest_occurrence, least_occurrence }
import ./steps { Plan, Step }

// An item's fields before each step, and after the last.
pub spec data Stages { list: List<Fields> }

// The conversion leads from `original` to its fields, and accounts for every value at every step.
// It lists nothing but real trouble, and uses only the repairs that it was given.
pub spec fn accounts_for_all(
  plan: Plan,
  status: Status,
  original: Fields,
  repairs: [Repair],
  stages: [Fields],
  done: Conversion,
) -> Bool {
  stages.size == plan.steps.size + 1
    and identical(stages[0], original)
    and identical(stages[plan.steps.size], done.fields)
    and (every at, fields in stages { model.is_well_typed(plan.shapes[at], fields) })
    and (every at in 0..plan.steps.size {
      accounts_for_step(plan, at, status, repairs, stages, done)
    })
    and (every finding in done.findings {
      0 <= finding.step < plan.steps.size
        and is_real(finding, plan, status, repairs, stages[finding.step])
    })
    and every repair in done.repairs_used { repairs.has(repair) }
}

// The step's field is carried over, or else that very value is listed in a finding or replaced by
// a repair that was made for it. A repair has the last word over any options, so if it no longer
// fits, the value needs repair. No other field changes.
pub spec fn accounts_for_step(
  plan: Plan,
  at: Int,
  status: Status,
  repairs: [Repair],
  stages: [Fields],
  done: Conversion,
) -> Bool {
  if not (0 <= at < plan.steps.size and at + 1 < stages.size) { return false }
  (step, before, after) = (plan.steps[at], stages[at], stages[at + 1])
  (value, becomes) = (before.get(step.field()), after.get(step.field()))
  is_repair_due = is_overruled(plan, at, repairs, value)
  if not is_repair_due and not has_trouble(step, plan.shapes[at], status, value) {
    return is_carried(step, plan.shapes[at], status, before, after)
  }

  is_listed = any finding in done.findings {
    finding.step == at
      and finding.field == step.field()
      and finding.value == value
      and finding.becomes == becomes
  }

  is_repaired = any repair in done.repairs_used {
    is_made_for(repair, plan, at, value) and becomes == repair.value
  }

  is_held_up = becomes is none
    and (any finding in done.findings { finding.step == at and finding.trouble is :needs_repair })
    and any repair in repairs {
      is_made_for(repair, plan, at, value) and not repair.fits(plan.shapes[at + 1], status)
    }

  (is_listed or (is_repaired and becomes is not none))
    and (is_repaired or is_held_up or not is_repair_due)
    and every name: Text { name == step.field() or after.get(name) == before.get(name) }
}

// It names this value, this field and this step, whatever the step's options are. This is what
// `Repair.answers` is checked against, so it mustn't call that.
pub spec fn is_made_for(repair: Repair, plan: Plan, at: Int, value: Value?) -> Bool {
  0 <= at < plan.steps.size
    and repair.step.is_same_as(plan.steps[at])
    and repair.saw == value
    and least_occurrence(plan, at) <= repair.occurrence <= greatest_occurrence(plan, at)
    and repair.field_origin() == plan.origin(at)
}

// The step is one that can be repaired, and an editor has said what it's to make of this value.
pub spec fn is_overruled(plan: Plan, at: Int, repairs: [Repair], value: Value?) -> Bool {
  0 <= at < plan.steps.size
    and plan.steps[at] is :change_type(_) | :make_required(_)
    and any repair in repairs { is_made_for(repair, plan, at, value) }
}

// The finding quotes what its step met. The step does have trouble with that, or a repair gave it
// up or no longer fits.
pub spec fn is_real(
  finding: Finding,
  plan: Plan,
  status: Status,
  repairs: [Repair],
  before: Fields,
) -> Bool {
  0 <= finding.step < plan.steps.size
    and finding.field == plan.steps[finding.step].field()
    and finding.value == before.get(finding.field)
    and (has_trouble(plan.steps[finding.step], plan.shapes[finding.step], status, finding.value)
      or (finding.becomes is none and is_overruled(plan, finding.step, repairs, finding.value)))
}

// Whether the step can't carry this value over, or can't do without one.
pub spec fn has_trouble(step: Step, shape: Shape, status: Status, value: Value?) -> Bool {
  match (step, value) {
    (:remove(_), some(_)) => true
    (:change_type(change), some(held)) => shape.get(change.field) is some(field)
      and (change.row_for(held) is not none or read_exactly(change, field.kind, held) is none)
    (:make_required(required), none) => status is :live and required.default is none
    else => false
  }
}

// The field's value can be worked out from `after`, and there's nothing else new in it. Only a live
// entry's empty field gets a default.
pub spec fn is_carried(
  step: Step,
  shape: Shape,
  status: Status,
  before: Fields,
  after: Fields,
) -> Bool {
  if before.get(step.field()) is some(value) {
    return is_recoverable(step, shape, value, after)
      and (fills(step, step.field()) or not after.has(step.field()))
      and every name: Text {
        if fills(step, name) {
          name == step.field() or not before.has(name)
        } else {
          name == step.field() or after.get(name) == before.get(name)
        }
      }
  }

  default = if status is :live and step is :make_required(required) {
    required.default
  } else {
    none
  }

  after.get(step.field()) == default
    and every name: Text { name == step.field() or after.get(name) == before.get(name) }
}

// Whether the step may put its field's value, or a part of it, under this name.
pub spec fn fills(step: Step, name: Str) -> Bool {
  match step {
    :rename(rename) => name == rename.to
    :split(split) => name == split.first or name == split.second
    else => name == step.field()
  }
}

// Whether the value that the step's field had can still be worked out from `after`.
pub spec fn is_recoverable(step: Step, shape: Shape, value: Value, after: Fields) -> Bool {
  match step {
    :rename(rename) => after.get(rename.to) == some(value)
    :split(split) => match (value, after.get(split.first), after.get(split.second)) {
      (_, some(whole), none) => whole == value
      (:text(text), some(:text(first)), some(:text(second))) =>
        first + split.separator + second == text
      else => false
    }
    :change_type(change) => after.get(change.field) is some(converted)
      and shape.get(change.field) is some(field)
      and read_value(change, value) == some(converted)
      and write_back(change, field.kind, converted) == some(value)
    else => after.get(step.field()) == some(value)
  }
}
