// Converting the fields of one entry or draft through a plan's steps.
import json { Json }
import ./accounting {
  Stages, accounts_for_all, accounts_for_step, has_trouble, is_carried, is_real,
}
import ./casts { read_exactly, read_value }
import ./dates
import ./model { Field, Fields, Shape, Value, is_complete, is_well_typed }
import ./origin { Origin }
import ./repair_matching { Repair, find_answer }
import ./steps { ChangeType, Plan, Split, Step }

// A live entry has to end up with its required fields. A draft doesn't, and is given no defaults.
pub type Status = live | draft

pub type Trouble =
  | loss          // A value is discarded, or becomes one that it can't be recovered from.
  | needs_repair  // The step has no result for this value, or for the lack of one.

// What went wrong at one step. `value` is what the field held before that step, and `becomes` is
// what it holds afterward.
pub data Finding is Json {
  trouble: Trouble,
  step: Int,
  field: Text,
  value: Value?,
  becomes: Value?,
}

pub data Conversion { fields: Fields, findings: List<Finding>, repairs_used: List<Repair> = [] }

// The fields on which this conversion by the plan used a repair or a row.
pub fn Conversion.settled_fields(self, plan: Plan) -> List<Origin> {
  claim every field: Origin { result.has(field) == @settles(plan, field) }

  by_rows = @findings.filter(finding => finding.has_row(plan)).map(it => plan.origin(it.step))
  @repairs_used.map(repair => repair.field_origin()) + by_rows
}

pub spec fn Conversion.settles(self, plan: Plan, field: Origin) -> Bool {
  opaque
  (any repair in @repairs_used { repair.field_origin() == field }) or any finding in @findings {
    0 <= finding.step < plan.steps.size
      and plan.steps[finding.step] is :change_type(change)
      and change.values is some(rows)
      and (any row in rows { finding.value == row.from })
      and plan.origin(finding.step) == field
  }
}

fn Finding.has_row(self, plan: Plan) -> Bool {
  plan.steps[@step] is :change_type(change)
    and @value is some(value)
    and change.row_for(value) is not none
}

pub spec fn needs_repair(findings: [Finding]) -> Bool {
  any finding in findings { finding.trouble is :needs_repair }
}

// Goes on past a step that needs repair, without that value, so as to find all the trouble at once.
pub fn convert(plan: Plan, status: Status, original: Fields, repairs: [Repair] = []) -> Conversion {
  // What fit the old shape fits the new one, unless it's listed as needing repair.
  claim if is_well_typed(plan.shapes[0], original) {
    is_well_typed(plan.final_shape(), result.fields)
  }

  claim if status is :live
      and is_well_typed(plan.shapes[0], original)
      and is_complete(plan.shapes[0], original) {
    is_complete(plan.final_shape(), result.fields) or needs_repair(result.findings)
  }

  // Every value is accounted for at every step, however much trouble there is.
  claim if is_well_typed(plan.shapes[0], original) {
    any stages: Stages {
      accounts_for_all(plan, status, original, repairs, stages.list, result)
    }
  }

  claim every repair in result.repairs_used { repairs.has(repair) }

  // Trouble at any step is listed, unless a repair answered it.
  claim if result.findings.is_empty() and result.repairs_used.is_empty() {
    apply never returned some(_)
  }

  var done = Conversion { fields: original, findings: [] }
  spec var stages: List<Fields> = [original]
  for at in 0..plan.steps.size {
    invariant stages.size == at + 1
      and identical(stages[0], original)
      and identical(stages[at], done.fields)
    invariant if is_well_typed(plan.shapes[0], original) {
      is_well_typed(plan.shapes[at], done.fields)
    }

    invariant if status is :live
        and is_well_typed(plan.shapes[0], original)
        and is_complete(plan.shapes[0], original) {
      is_complete(plan.shapes[at], done.fields) or needs_repair(done.findings)
    }

    invariant if is_well_typed(plan.shapes[0], original) {
      every earlier in 0..=at { is_well_typed(plan.shapes[earlier], stages[earlier]) }
    }

    invariant every repair in done.repairs_used { repairs.has(repair) }
    invariant every finding in done.findings {
      0 <= finding.step < at and is_real(finding, plan, status, repairs, stages[finding.step])
    }

    invariant if is_well_typed(plan.shapes[0], original) {
      every earlier in 0..at {
        accounts_for_step(plan, earlier, status, repairs, stages, done)
      }
    }

    take_step(plan, at, status, repairs, edit done)
    spec stages = stages + [done.fields]
  }

  done
}

// Takes the step at that position, and answers any trouble with a repair or else lists it. A
// repair overrules the step's options even if they now leave it no trouble, or it no longer fits.
fn take_step(plan: Plan, at: Int, status: Status, repairs: [Repair], edit done: Conversion) {
  require 0 <= at < plan.steps.size

  step = plan.steps[at]
  field = step.field()
  value = copy done.fields.get(field)
  var trouble = apply(step, plan.shapes[at], status, edit done.fields)
  if trouble is none and step is not :change_type(_) | :make_required(_) { return }

  if find_answer(repairs, plan, at, value) is some(found) {
    repair = repairs[found]
    if repair.fits(plan.shapes[at + 1], status) {
      done.repairs_used.push(repair)
      if repair.value is some(replacement) {
        done.fields[field] = replacement
        return
      }

      trouble = :loss
    } else {
      trouble = :needs_repair
    }

    done.fields.swap_remove(field)
  }

  if trouble is some(listed) {
    becomes = copy done.fields.get(field)
    done.findings.push(Finding { trouble: listed, step: at, field, value, becomes })
  }
}

// Takes one step. `shape` is the shape before it.
fn apply(step: Step, shape: Shape, status: Status, edit fields: Fields) -> Trouble? {
  proved require step.misfit(shape) is none
  claim if is_well_typed(shape, old fields) { is_well_typed(step.reshape(shape), fields) }
  claim if status is :live and is_complete(shape, old fields) {
    every name: Text {
      if step.reshape(shape).get(name) is some(field) and field.required {
        fields.has(name) or (result == :needs_repair and name == step.field())
      }
    }
  }

  // A step touches no other field's value.
  claim if is_well_typed(shape, old fields) {
    every name, value in old fields { name == step.field() or fields.get(name) == some(value) }
  }

  // It reports trouble just when there is some. Otherwise no value goes, and none is made up.
  claim (result is not none) == has_trouble(step, shape, status, (old fields).get(step.field()))
  claim if result is none and is_well_typed(shape, old fields) {
    is_carried(step, shape, status, old fields, fields)
  }

  claim if result is not none {
    every name: Text {
      name == step.field() or fields.get(name) == (old fields).get(name)
    }
  }

  // A draft is given nothing that its author didn't write.
  claim if status is :draft and not (old fields).has(step.field()) {
    result is none and fields == old fields
  }

  match step {
    :add(_) | :make_optional(_) => {}
    :remove(remove) => if fields.swap_remove(remove.field) is not none { return :loss }
    :rename(rename) => if fields.swap_remove(rename.field) is some(value) {
      fields[rename.to] = value
    }
    :split(split) => split_field(split, edit fields)
    :change_type(change) => return change_type(change, shape[change.field], status, edit fields)
    :make_required(required) => if status is :live and not fields.has(required.field) {
      fields[required.field] = required.default else return :needs_repair
    }
  }

  none
}

// Cuts at the first separator. Unless that leaves text on both sides, the first field gets it all.
fn split_field(split: Split, edit fields: Fields) {
  value = fields.swap_remove(split.field) else return
  :text(text) = value else panic("only a text field is split")
  (before, rest) = text.cut_text(split.separator)
  if rest is some(after) and not before.is_empty() and not after.is_empty() {
    fields[split.first] = :text(before)
    fields[split.second] = :text(after)
  } else {
    fields[split.first] = value
  }
}

fn change_type(change: ChangeType, from: Field, status: Status, edit fields: Fields) -> Trouble? {
  // Unless it has a row, a date that's read in two ways is left for an editor.
  claim if (old fields).get(change.field) is some(held)
      and held is :text(text)
      and change.date_formats is some(formats)
      and dates.is_read_two_ways(text, formats)
      and change.row_for(held) is none {
    result == :needs_repair and not fields.has(change.field)
  }

  field = change.field
  value = try fields.swap_remove(field)
  if change.row_for(value) is some(row) {
    fields[field] = row.becomes() else {
      return if status is :live and from.required { :needs_repair } else { :loss }
    }

    return :loss
  }

  if read_exactly(change, from.kind, value) is some(exact) {
    fields[field] = exact
    return none
  }

  fields[field] = read_value(change, value) else return :needs_repair
  :loss
}
