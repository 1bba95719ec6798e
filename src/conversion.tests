const article = `{"name":{"kind":"text"},"minutes":{"kind":"text"}}`

fn plan_of(steps_json: [Str]) -> Plan {
  Plan(json.decode<Shape>(article), steps_json.map(step => json.decode<Step>(step)))
}

fn fields_of(fields_json: Str) -> Fields { json.decode<Fields>(fields_json) }

fn clean(fields_json: Str) -> Conversion {
  Conversion { fields: fields_of(fields_json), findings: [] }
}

const split_name = `{"op":"split","field":"name","separator":" ","first":"given","second":"name"}`
const to_integer = `{"op":"change_type","field":"minutes","to":"integer"}`
const require_name = `{"op":"make_required","field":"name"}`

test "two fields swap names" {
  plan = plan_of([
    `{"op":"rename","field":"name","to":"spare"}`,
    `{"op":"rename","field":"minutes","to":"name"}`,
    `{"op":"rename","field":"spare","to":"minutes"}`,
  ])

  expect convert(plan, :live, fields_of(`{"name":"a","minutes":"b"}`))
    == clean(`{"name":"b","minutes":"a"}`)
}

test "a split cuts at the first separator, and drops nothing" {
  plan = plan_of([split_name])
  expect convert(plan, :live, fields_of(`{"name":"Mary Ann Evans"}`))
    == clean(`{"given":"Mary","name":"Ann Evans"}`)
  whole = json.quote(each("Cher", "Cher ", " Cher", " "))
  expect convert(plan, :live, fields_of(`{"name":` + "{whole}}")) == clean(`{"given":` + "{whole}}")
}

test "removing a field is a loss only where it has a value" {
  plan = plan_of([`{"op":"remove","field":"name"}`])
  expect convert(plan, each(Status.all), fields_of(`{"minutes":"5"}`)) == clean(`{"minutes":"5"}`)
  expect json.encode(convert(plan, each(Status.all), fields_of(`{"name":"Ann"}`)).findings)
    == `[{"trouble":"loss","step":0,"field":"name","value":"Ann"}]`
}

test "a change of type is exact, or a loss, or needs repair" {
  plan = plan_of([to_integer])
  expect convert(plan, :live, fields_of(`{"minutes":"5"}`)) == clean(`{"minutes":5}`)
  expect json.encode(convert(plan, :live, fields_of(`{"minutes":"05"}`)).findings)
    == `[{"trouble":"loss","step":0,"field":"minutes","value":"05","becomes":5}]`
  expect json.encode(convert(plan, :live, fields_of(`{"minutes":"few"}`)).findings)
    == `[{"trouble":"needs_repair","step":0,"field":"minutes","value":"few"}]`
}

test "a default fills only a live entry's empty field" {
  plan = plan_of([`{"op":"make_required","field":"name","default":"Staff"}`])
  expect convert(plan, :live, Fields()) == clean(`{"name":"Staff"}`)
  expect convert(plan, :live, fields_of(`{"name":"Ann"}`)) == clean(`{"name":"Ann"}`)
  expect convert(plan, :draft, Fields()) == clean(`{}`)
}

test "all of an entry's trouble is found, but a draft may stay unfinished" {
  plan = plan_of([to_integer, split_name, require_name])
  fields = fields_of(`{"name":"Cher","minutes":"few"}`)
  expect convert(plan, :live, fields).findings.map(finding => finding.step) == [0, 2]
  expect convert(plan, :draft, fields).findings.map(finding => finding.step) == [0]
}

fn minutes_repair(take value: Value?) -> Repair {
  Repair { step: json.decode<Step>(to_integer), saw: :text("few"), value }
}

test "a repair replaces only the value that its editor saw" {
  (plan, repairs) = (plan_of([to_integer]), [minutes_repair(:integer(3))])
  repaired = convert(plan, :live, fields_of(`{"minutes":"few"}`), repairs)
  expect repaired.fields == fields_of(`{"minutes":3}`) and repaired.findings.is_empty()
  expect convert(plan, :live, fields_of(`{"minutes":"5"}`), repairs) == clean(`{"minutes":5}`)
  expect convert(plan, :live, fields_of(`{"minutes":"many"}`), repairs).findings[0].trouble
    is :needs_repair
}

test "giving a value up is a loss, and isn't allowed where the value is required" {
  (fields, repairs) = (fields_of(`{"minutes":"few"}`), [minutes_repair(none)])
  expect convert(plan_of([to_integer]), :live, fields, repairs).findings[0].trouble is :loss
  required = plan_of([`{"op":"make_required","field":"minutes"}`, to_integer])
  expect convert(required, :live, fields, repairs).findings[0].trouble is :needs_repair
  expect convert(required, :draft, fields, repairs).findings[0].trouble is :loss
}
