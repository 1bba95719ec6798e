fn author() -> Shape {
  json.decode<Shape>(`{"name":{"kind":"text","required":true},"age":{"kind":"integer"}}`)
}

fn shape_after(steps_json: Str) -> Shape {
  copy Plan(author(), json.decode<List<Step>>(steps_json)).final_shape()
}

test "each step works on the shape that the one before it left" {
  shape = shape_after(`
    [{"op":"split","field":"name","separator":" ","first":"given","second":"name"},
    {"op":"rename","field":"name","to":"family"},
    {"op":"change_type","field":"family","to":"text_list"},
    {"op":"remove","field":"age"},
    {"op":"add","field":"age","kind":"date"},
    {"op":"make_required","field":"age"},
    {"op":"make_optional","field":"given"}]
    `)

  expect shape == json.decode<Shape>(
    `{"given":{"kind":"text"},"family":{"kind":"text_list"},"age":{"kind":"date","required":true}}`
  )
}

fn misfit_of(step_json: Str) -> Misfit? { json.decode<Step>(step_json).misfit(author()) }

expect misfit_of(`{"op":"remove","field":"nickname"}`) == :no_such_field
expect misfit_of(`{"op":"add","field":"age","kind":"text"}`) == :name_taken
expect misfit_of(`{"op":"rename","field":"age","to":"name"}`) == :name_taken
expect misfit_of(`{"op":"make_required","field":"age","default":"old"}`) == :bad_default

fn split(field: Name, first: Name, second: Name) -> Step {
  :split(Split { field, separator: " ", first, second })
}

expect split("age", "a", "b").misfit(author()) == :not_text
expect split("name", "a", "a").misfit(author()) == :name_taken
expect split("name", "age", "b").misfit(author()) == :name_taken
expect split("name", "a", "age").misfit(author()) == :name_taken

test "a plan says which step doesn't fit" {
  twice = `[{"op":"remove","field":"age"},{"op":"remove","field":"age"}]`
  expect shape_after(twice) fails BadStep { index: 1, misfit: :no_such_field }
}

test "a type has at most 200 fields" {
  steps = List.filled_by(201, n => Step.add(Add { field: "f{n}", kind: :text }))
  expect Plan(Shape(), steps) fails BadStep { index: 200, misfit: :too_many_fields }
  expect split("f0", "a", "b").misfit(Plan(Shape(), steps[..200]).final_shape()) == :too_many_fields
}
