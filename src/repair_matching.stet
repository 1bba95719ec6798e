// What a repair is, and which step of a plan it answers.
//
// A change's steps are edited after its repairs have been made, so a repair can't name its step by
// position. It describes the step instead, and `Repair.answers` asks four things of a candidate:
// - It's an equal step, options aside, so that editing those undoes no repair.
// - It meets the value that the editor saw.
// - It works on the same field. That goes by origin, since another field may have taken the name.
// - If the field has several equal steps, it's the right one of them, by `occurrence`.
import json { Json }
import ./conversion { Status }
import ./model { Shape, Value }
import ./origin { Origin }
import ./steps { Plan, Step }

// An editor's answer to a finding: where `step` meets the value `saw`, the field is to get `value`.
// With no `value` it's left empty, which is a loss. It's stored, and shown in a preview as it is.
pub data Repair is Json {
  step: Step,           // without its options
  occurrence: Int = 0,  // how many equal steps to pass over, whichever fields they work on
  saw: Value?,
  value: Value?,
  origin: Origin? = none,  // none only in older data, so read it through `field_origin`
}

// A repair of the plan's step at that position.
pub fn Repair.new(plan: Plan, at: Int, take saw: Value?, take value: Value?) -> Repair {
  require 0 <= at < plan.steps.size

  step = plan.steps[at].without_options()
  Repair { step, occurrence: least_occurrence(plan, at), saw, value, origin: plan.origin(at) }
}

// The fallback is only for older data. The earliest program saved no origin, and such a repair is
// taken to be for the first field that was added under its step's name (README.md, known fault 4).
pub fn Repair.field_origin(self) -> Origin { @origin else Origin { added_as: @step.field() } }

// Whether this is for the plan's step at that position, where its field holds `value`.
//
// A repair passes over `occurrence` equal steps, and answers the next one that works on its field.
// Equal steps for other fields of the same name are counted too, so a range of numbers leads to
// each step. If the equal steps are for the fields a, b, b and a, then 0 leads to a's first, and
// 1, 2 and 3 all lead to a's second.
//
// A new repair saves the least number in its range. That's 0 for a field's first such step, so
// other fields' steps can come and go without stranding it. Older data has the greatest, which is
// why those steps are counted at all. The price is that one of them, put first, can move a repair
// from its field's second step to the first (README.md, known fault 2).
pub fn Repair.answers(self, plan: Plan, at: Int, value: Value?) -> Bool {
  require 0 <= at < plan.steps.size

  @step.is_same_as(plan.steps[at])
    and @saw == value
    and least_occurrence(plan, at) <= @occurrence <= greatest_occurrence(plan, at)
    and @field_origin() == plan.origin(at)
}

// The position of the repair that answers this step and value. Once equal steps have been dropped,
// two may answer it, and the newer one counts.
pub fn find_answer(repairs: [Repair], plan: Plan, at: Int, value: Value?) -> Int? {
  require 0 <= at < plan.steps.size

  repairs.find_last_where(repair => repair.answers(plan, at, value))
}

// Whether the two differ at most in what they give the field. The store's rules use this to follow
// a repair through a write, with no plan at hand. Replacing a repair changes only its `value`, even
// in older data, so this compares the stored `origin`, and has no need of `field_origin`.
pub fn Repair.is_for_same_value(self, other: Repair) -> Bool {
  @step == other.step
    and @occurrence == other.occurrence
    and @origin == other.origin
    and @saw == other.saw
}

// Whether the shape after the repair's step allows what it leaves in the field.
pub fn Repair.fits(self, shape: Shape, status: Status) -> Bool {
  field = shape.get(@step.field()) else return false
  if @value is some(value) {
    field.kind.accepts(value)
  } else {
    status is :draft or not field.required
  }
}

// The greatest `occurrence` that leads to the step at this position, which passes over every equal
// step before it.
pub fn greatest_occurrence(plan: Plan, at: Int) -> Int {
  require 0 <= at < plan.steps.size

  plan.steps[..at].count(step => step.is_same_as(plan.steps[at]))
}

// The least that does, which stops just after the last of those that works on the same field.
pub fn least_occurrence(plan: Plan, at: Int) -> Int {
  require 0 <= at < plan.steps.size
  claim result <= greatest_occurrence(plan, at)
  claim every earlier in 0..at {
    if plan.steps[earlier].is_same_as(plan.steps[at]) and plan.origin(earlier) == plan.origin(at) {
      greatest_occurrence(plan, earlier) < result
    }
  }

  for earlier in reverse 0..at {
    if plan.steps[earlier].is_same_as(plan.steps[at]) and plan.origin(earlier) == plan.origin(at) {
      prove every first in 0..earlier {
        if plan.steps[first].is_same_as(plan.steps[at]) {
          greatest_occurrence(plan, first) < greatest_occurrence(plan, earlier)
        }
      } by {
        equal_steps_count_up(plan, first, earlier)
      }

      return greatest_occurrence(plan, earlier) + 1
    }
  }

  0
}

proof fn equal_steps_count_up(plan: Plan, at: Int, later: Int) {
  require 0 <= at < later < plan.steps.size
  claim if plan.steps[at].is_same_as(plan.steps[later]) {
    greatest_occurrence(plan, at) < greatest_occurrence(plan, later)
  }
}

// A repair can't reach past the step that it was made for.
pub proof fn a_repair_answers_one_step(
  repair: Repair,
  plan: Plan,
  at: Int,
  later: Int,
  first: Value?,
  second: Value?,
) {
  require 0 <= at < later < plan.steps.size
  claim not plan.steps[at].is_same_as(plan.steps[later])
    or greatest_occurrence(plan, at) != greatest_occurrence(plan, later)
  claim not (repair.answers(plan, at, first) and repair.answers(plan, later, second))
}
