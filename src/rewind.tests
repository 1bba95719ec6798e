import json

// Returns what an app that knows only a required name and an optional age would be given.
fn seen_by_old_app(steps_json: [Str], fields_json: Str) -> Text {
  shape = json.decode<Shape>(`{"name":{"kind":"text","required":true},"age":{"kind":"integer"}}`)
  plan =
    plan_since(shape, steps_json.map(step => json.decode<Step>(step))) else return "irreversible"
  json.encode(restore(plan, json.decode<Fields>(fields_json)) else return "doesn't fit")
}

const split_name = `{"op":"split","field":"name","separator":" ","first":"given","second":"family"}`
const age_to_text = `{"op":"change_type","field":"age","to":"text"}`
const remove_age = `{"op":"remove","field":"age"}`

expect seen_by_old_app([split_name], `{"given":"Ann","family":"Lee"}`) == `{"name":"Ann Lee"}`
expect seen_by_old_app([split_name], `{"given":"Cher"}`) == `{"name":"Cher"}`
expect seen_by_old_app([age_to_text], `{"name":"Ann","age":"40"}`) == `{"name":"Ann","age":40}`

expect seen_by_old_app([age_to_text], each(`{"name":"A","age":"old"}`, `{"name":"A","age":"040"}`))
  == "doesn't fit"

expect seen_by_old_app([`{"op":"make_optional","field":"name"}`], `{}`) == "doesn't fit"

test "a new field of the same name doesn't stand in for one that was removed" {
  steps = [remove_age, `{"op":"add","field":"age","kind":"integer"}`]
  expect seen_by_old_app(steps, `{"name":"Ann","age":40}`) == "irreversible"
}

test "what happens to a field that the app never knew doesn't matter to it" {
  steps = [
    `{"op":"rename","field":"age","to":"years"}`,
    `{"op":"add","field":"age","kind":"integer"}`,
    remove_age,
    `{"op":"add","field":"age","kind":"integer"}`,
    age_to_text,
  ]

  expect seen_by_old_app(steps, `{"name":"Ann","years":40,"age":"old"}`)
    == `{"name":"Ann","age":40}`
}
