import json
import ./conversion { Status }
import ./dates { DateFormat }
import ./model { Field, Kind }
import ./origin { Origin }
import ./steps { Add, ChangeType, MakeRequired, OneField, Rename, Row }

// Returns what an app that knows only a required name and an optional age would be given.
fn seen_by_old_app(steps_json: [Str], fields_json: Str) -> Text {
  shape = json.decode<Shape>(`{"name":{"kind":"text","required":true},"age":{"kind":"integer"}}`)
  plan =
    plan_since(shape, steps_json.map(step => json.decode<Step>(step))) else return "irreversible"
  json.encode(restore(plan, json.decode<Fields>(fields_json)) else return "doesn't fit")
}

const split_name = `{"op":"split","field":"name","separator":" ","first":"given","second":"family"}`
const age_to_text = `{"op":"change_type","field":"age","to":"text"}`
const remove_age = `{"op":"remove","field":"age"}`

expect seen_by_old_app([split_name], `{"given":"Ann","family":"Lee"}`) == `{"name":"Ann Lee"}`
expect seen_by_old_app([split_name], `{"given":"Cher"}`) == `{"name":"Cher"}`
expect seen_by_old_app([age_to_text], `{"name":"Ann","age":"40"}`) == `{"name":"Ann","age":40}`

expect seen_by_old_app([age_to_text], each(`{"name":"A","age":"old"}`, `{"name":"A","age":"040"}`))
  == "doesn't fit"

expect seen_by_old_app([`{"op":"make_optional","field":"name"}`], `{}`) == "doesn't fit"

test "a new field of the same name doesn't stand in for one that was removed" {
  steps = [remove_age, `{"op":"add","field":"age","kind":"integer"}`]
  expect seen_by_old_app(steps, `{"name":"Ann","age":40}`) == `{"name":"Ann"}`
}

test "nor does a field that's renamed to the name of one that was removed" {
  steps = [remove_age, `{"op":"rename","field":"name","to":"age"}`]
  expect seen_by_old_app(steps, `{"age":"Ann"}`) == `{"name":"Ann"}`
}

test "a removal goes by whether the field is required at that step" {
  require_age = `{"op":"make_required","field":"age"}`
  expect seen_by_old_app([require_age, remove_age], `{"name":"Ann"}`) == "irreversible"

  steps = [require_age, `{"op":"make_optional","field":"age"}`, remove_age]
  expect seen_by_old_app(steps, `{"name":"Ann"}`) == `{"name":"Ann"}`
}

test "the second part of a split is shown alone, once the first is optional and removed" {
  remove_given = `{"op":"remove","field":"given"}`
  expect seen_by_old_app([split_name, remove_given], `{"family":"Lee"}`) == "irreversible"

  steps = [split_name, `{"op":"make_optional","field":"given"}`, remove_given]
  expect seen_by_old_app(steps, `{"family":"Lee"}`) == `{"name":"Lee"}`
  expect seen_by_old_app(steps, `{}`) == "doesn't fit"
}

test "the part that's left of a split has to convert back" {
  steps = [
    age_to_text,
    `{"op":"split","field":"age","separator":"1","first":"before","second":"after"}`,
    `{"op":"remove","field":"after"}`,
  ]

  expect seen_by_old_app(steps, `{"name":"Ann","before":"40"}`) == `{"name":"Ann","age":40}`
  expect seen_by_old_app(steps, `{"name":"Ann","before":"-"}`) == "doesn't fit"
}

test "what happens to a field that the app never knew doesn't matter to it" {
  steps = [
    `{"op":"rename","field":"age","to":"years"}`,
    `{"op":"add","field":"age","kind":"integer"}`,
    remove_age,
    `{"op":"add","field":"age","kind":"integer"}`,
    age_to_text,
  ]

  expect seen_by_old_app(steps, `{"name":"Ann","years":40,"age":"old"}`)
    == `{"name":"Ann","age":40}`
}

// With so few names and values, generated steps often work on each other's results.
type Slot = a | b | c | d

table Sample | value: Str {
  word       | `"tea"`
  words      | `"7 8 9"`
  edge       | `"tea "`
  digits     | `"7"`
  padded     | `"07"`
  day        | `"2027-03-01"`
  slashed    | `"25/12/2026"`
  two_ways   | `"01/05/2026"`
  one        | "1"
  yes        | "true"
  single     | `["7"]`
  several    | `["7","8"]`
}

type Move =
  | add(Slot, Kind)
  | remove(Slot)
  | rename(Slot, Slot)
  | split(Slot, Slot, Slot)
  | retype(Slot, Kind)
  | read_dates(Slot, DateFormat, DateFormat)
  | cut(Slot)
  | look_up(Slot)
  | tighten(Slot)
  | loosen(Slot)

fn Move.step(self) -> Step {
  match self {
    :add(at, kind) => :add(Add { field: at.name, kind })
    :remove(at) => :remove(OneField { field: at.name })
    :rename(at, to) => :rename(Rename { field: at.name, to: to.name })
    :split(at, first, second) =>
      :split(Split { field: at.name, separator: " ", first: first.name, second: second.name })
    :retype(at, to) => :change_type(ChangeType { field: at.name, to })
    :read_dates(at, first, second) =>
      :change_type(ChangeType { field: at.name, to: :date, date_formats: [first, second] })
    :cut(at) => :change_type(ChangeType { field: at.name, to: :text_list, separator: " " })
    :look_up(at) => {
      row = Row { from: :text("7"), to: some(:integer(8)) }
      :change_type(ChangeType { field: at.name, to: :integer, values: [row] })
    }
    :tighten(at) => :make_required(MakeRequired { field: at.name })
    :loosen(at) => :make_optional(OneField { field: at.name })
  }
}

// The plan of those moves that fit.
fn plan_of(start: Shape, moves: [Move]) -> Plan {
  var shape = copy start, fitting = List<Step>()
  for step in moves.map(move => move.step()) {
    if step.misfit(shape) is not none { continue }
    shape = step.reshape(shape)
    fitting.push(step)
  }

  Plan(start, fitting) catch _ { panic("each step fits") }
}

test "whatever converts without trouble comes back exactly" (
  samples: [Sample; 2],
  moves: List<Move>,
  status: Status,
) {
  var shape = Shape(), original = Fields()
  for at, sample in samples {
    value = json.decode<Value>(sample.value)
    kind = Kind.all.first_where(it => it.accepts(value)) else panic("each sample has a kind")
    shape[Slot.all[at].name] = Field { kind, required: at == 0 }
    original[Slot.all[at].name] = value
  }

  // Long plans nearly always meet trouble, so each of the shorter ones is tried too.
  for count in 0..=min(moves.size, 30) {
    plan = plan_of(shape, moves[..count])
    converted = conversion.convert(plan, status, original)
    if not converted.findings.is_empty() { return }

    // A draft may lack a required field, and so lose nothing when that's removed.
    back = plan_since(shape, plan.steps)
    expect back is not none or (status is :draft and removes_a_required_field(plan))
    expect restore(back else return, converted.fields) == original
  }
}

fn removes_a_required_field(plan: Plan) -> Bool {
  for at, step in plan.steps {
    if step is :remove(remove) and plan.shapes[at][remove.field].required { return true }
  }

  false
}

// Compares what each earlier version reads before and after a field of the last is removed. The
// plan starts from no fields, so that origins can say which of that version's it comes from.
fn check_removal(plan: Plan, current: Fields, removed: Str) {
  steps = plan.steps + [Step.remove(OneField { field: removed })]
  origin = Origin.of(removed, plan.steps)
  left = current.filter((name, _) => name != removed)
  for version, shape in plan.shapes {
    origins = Map.of(shape.keys(), name => (name, Origin.of(name, steps[..version])))
    source = copy shape.keys().first_where(name => origin.comes_from(origins[name]))
    earlier = plan_since(shape, plan.steps[version..])
    later = plan_since(shape, steps[version..])
    expect (later is none)
      == (earlier is none or (source is not none and plan.final_shape()[removed].required))
    (some(before_plan), some(after_plan)) = (earlier, later) else continue

    // It's as if an editor had emptied the field, even if its name has come to hold a value again.
    after = restore(after_plan, left)
    expect after == restore(before_plan, left) and after == restore(after_plan, current)

    before = restore(before_plan, current) else continue
    if source is some(name) and origins[name] == origin {
      others = before.filter((other, _) => other != name)
      expect after == if shape[name].required { none } else { some(others) }
    } else if after is some(shown) {
      expect shape.all((name, _) => source == name or shown.get(name) == before.get(name))
    } else {
      expect source is not none
    }
  }
}

type FewMoves = List<Move> where it.size <= 30

test "a removal takes only its own value from any earlier version" (
  samples: [Sample; 4],
  moves: FewMoves,
) {
  opening: List<Move> = [:add(:a, :text), :add(:b, :text), :add(:c, :integer)]
  plan = plan_of(Shape(), opening + moves)

  // Each field gets the first sample that suits it, from its own onward.
  values = Sample.all.map(sample => json.decode<Value>(sample.value))
  var current = Fields()
  for slot in Slot.all {
    field = plan.final_shape().get(slot.name) else continue
    value = values[Int(samples[Int(slot)])..].first_where(it => field.kind.accepts(it))
    if value is some(found) { current[slot.name] = found }
  }

  for removed, _ in plan.final_shape() { check_removal(plan, current, removed) }
}

test "the round trip's proof applies to a real plan" {
  shape = json.decode<Shape>(`{"name":{"kind":"text","required":true},"age":{"kind":"integer"}}`)
  plan = Plan(shape, [json.decode<Step>(split_name), json.decode<Step>(age_to_text)])
  original = json.decode<Fields>(`{"name":"Ann Lee","age":40}`)
  expect conversion.convert(plan, :live, original).findings.is_empty()
  expect a_clean_conversion_comes_back(plan, original)
}
