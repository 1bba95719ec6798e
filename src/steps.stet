// The steps that a model change is made of, and what they do to the shape of one type of entry.
import json { Json }
import ./dates { DateFormat }
import ./model { Field, Kind, Name, Shape, Value }
import ./origin { Origin }

// In JSON, "op" names the step, as in {"op":"rename","field":"name","to":"title"}.
pub type Step =
  | add(Add)
  | remove(OneField)
  | rename(Rename)
  | split(Split)
  | change_type(ChangeType)
  | make_required(MakeRequired)
  | make_optional(OneField)

pub Step is Json { tag = :member("op") }

// A new field is optional, until a later step makes it required.
pub data Add { field: Name, kind: Kind }
pub data OneField { field: Name }
pub data Rename { field: Name, to: Name }

// The options say how values are read. A date is written back in the first of its formats.
pub data ChangeType {
  field: Name,
  to: Kind,
  date_formats: DateFormats? = none,
  separator: Separator? = none,
  values: Rows? = none,
}

pub type DateFormats = List<DateFormat> where not it.is_empty(), "can't be empty"
pub type Rows = List<Row> where not it.is_empty(), "can't be empty"

// `to` has to be sent, even if it's null, so that nobody gives a value up by leaving it out.
pub data Row { from: Value, to: Value?? } where @to is not none, "needs a `to`"

// Returns none if the row gives its value up.
pub fn Row.becomes(self) -> Value? { try @to }

pub fn ChangeType.row_for(self, value: Value) -> read Row? {
  (try @values).first_where(row => row.from == value)
}

// Live entries that have no value get the default, which is the step's one option.
pub data MakeRequired { field: Name, default: Value? = none }

pub type Separator = Text where 1 <= it.size <= 64

// Replaces a text field with two: what's before the separator, and what's after it.
pub data Split { field: Name, separator: Separator, first: Name, second: Name }

// The field that the step works on, by the name that it has before the step.
pub fn Step.field(self) -> Str {
  match self {
    :add(step) => step.field
    :remove(step) | :make_optional(step) => step.field
    :rename(step) => step.field
    :split(step) => step.field
    :change_type(step) => step.field
    :make_required(step) => step.field
  }
}

// Editing a step's options doesn't make it another step.
pub fn Step.is_same_as(self, other: Step) -> Bool {
  claim result == (@without_options() == other.without_options())

  match (self, other) {
    (:change_type(this), :change_type(that)) => this.field == that.field and this.to == that.to
    (:make_required(this), :make_required(that)) => this.field == that.field
    else => self == other
  }
}

pub fn Step.without_options(self) -> Step {
  match self {
    :change_type(change) => :change_type(ChangeType { field: change.field, to: change.to })
    :make_required(required) => :make_required(MakeRequired { field: required.field })
    else => self
  }
}

// Why a step can't be taken from some shape.
pub type Misfit =
  | no_such_field
  | name_taken
  | not_text
  | bad_default
  | bad_option
  | bad_row
  | repeated_row
  | too_many_fields

pub const max_fields = 200

pub fn Step.misfit(self, shape: Shape) -> Misfit? {
  field = shape.get(@field()) else {
    if self is not :add(_) { return :no_such_field }
    return if shape.size >= max_fields { :too_many_fields } else { none }
  }

  match self {
    :add(_) => return :name_taken
    :rename(rename) => if shape.has(rename.to) { return :name_taken }
    :split(split) => {
      if field.kind is not :text { return :not_text }
      if split.first == split.second { return :name_taken }

      // Either part may keep the name of the field that's split.
      if split.first != split.field and shape.has(split.first) { return :name_taken }
      if split.second != split.field and shape.has(split.second) { return :name_taken }
      if shape.size >= max_fields { return :too_many_fields }
    }
    :make_required(step) => {
      if step.default is some(value) and not field.kind.accepts(value) { return :bad_default }
    }
    :change_type(change) => return change.misfit(field.kind)
    :remove(_) | :make_optional(_) => {}
  }

  none
}

fn ChangeType.misfit(self, from: Kind) -> Misfit? {
  if @date_formats is not none and not (from is :text and @to is :date) { return :bad_option }
  if @separator is not none and not (from is :text and @to is :text_list) { return :bad_option }

  if (try @values).all(row => row.fits(from, @to)) { none } else { :bad_row }
}

pub fn Row.fits(self, from: Kind, to: Kind) -> Bool {
  from.accepts(@from) and if @becomes() is some(value) { to.accepts(value) } else { true }
}

// Claims need `misfit` to be sure to return, so it can't build a set.
fn Step.repeats_a_row(self) -> Bool {
  self is :change_type(change)
    and change.values is some(rows)
    and Set.of(rows.map(row => row.from)).size < rows.size
}

// Returns the shape after this step.
pub fn Step.reshape(self, before: Shape) -> Shape {
  require @misfit(before) is none

  var shape = copy before
  match self {
    :add(add) => shape[add.field] = Field { kind: add.kind }
    :remove(remove) => shape.swap_remove(remove.field)
    :rename(rename) => {
      shape.swap_remove(rename.field)
      shape[rename.to] = before[rename.field]
    }
    :split(split) => {
      shape.swap_remove(split.field)
      shape[split.first] = before[split.field]
      shape[split.second] = Field { kind: :text }
    }
    :change_type(change) => shape[change.field].kind = change.to
    :make_required(step) => shape[step.field].required = true
    :make_optional(step) => shape[step.field].required = false
  }

  shape
}

// Steps that are known to fit, with the shape before and after each. `steps[i]` leads from
// `shapes[i]` to `shapes[i + 1]`.
pub type Plan {
  pub readonly steps: List<Step>,
  pub readonly shapes: List<Shape>,
  history: List<Step>,  // the published steps that led to the first shape, and then these
}
  claim @shapes.size == @steps.size + 1 and @history.size >= @steps.size
  claim every at in 0..@steps.size {
    @steps[at].misfit(@shapes[at]) is none
      and identical(@shapes[at + 1], @steps[at].reshape(@shapes[at]))
  }

pub data BadStep { index: Int, misfit: Misfit }

pub fn Plan.new(start: Shape, steps: [Step], earlier: [Step] = []) -> Plan {
  claim if succeeds { identical(result.shapes[0], start) and result.steps == steps }

  var shapes: List<Shape> = [start]
  for index, step in steps {
    if step.misfit(shapes[index]) is some(misfit) { fail BadStep { index, misfit } }
    if step.repeats_a_row() { fail BadStep { index, misfit: :repeated_row } }
    shapes.push(step.reshape(shapes[index]))
  }

  Plan { steps, shapes, history: earlier + steps }
}

pub fn Plan.final_shape(self) -> read Shape { @shapes[@steps.size] }

// Where the field that the step at this position works on came from.
pub fn Plan.origin(self, at: Int) -> Origin {
  require 0 <= at < @steps.size

  Origin.of(@steps[at].field(), @history[..@history.size - @steps.size + at])
}
