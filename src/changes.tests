import server/scenarios { anonymous }
import ./scenes { draft_change, new_editor, refusal, signed_in, with_server }

with scenarios

const add_title = `{"op":"add","field":"title","kind":"text"}`

test "a drafted change shows the new model, and leaves the published one alone" {
  with_server(() => {
    admin = signed_in("root")
    change = draft_change(admin, [add_title, `{"op":"make_required","field":"title"}`])
    ann = new_editor(admin, "ann")
    expect ann.get(change).json_at("types")
      == `{"article":{"title":{"kind":"text","required":true}}}`
    expect ann.get("/changes").int_at("changes.size") == 1
    expect anonymous().get("/model").int_at("model_version") == 0

    expect ann.delete(change).status() == 403
    expect admin.delete(change).status() == 204
    expect ann.get(change).status() == 404
  })
}

test "a step that doesn't fit is named" {
  with_server(() => {
    admin = signed_in("root")
    reply = admin.post("/changes", `{"steps":{"article":[` + "{add_title},{add_title}]}}")
    expect refusal(reply) == "422 name_taken" and reply.text_at("field") == "steps.article[1]"
    expect admin.post("/changes", `{"steps":{"article":[]}}`).status() == 400
    expect admin.post("/changes", `{"steps":{"a/b":[` + "{add_title}]}}").status() == 400
    expect admin.get("/changes").int_at("changes.size") == 0
  })
}

test "steps are replaced only by someone who has seen the latest ones" {
  with_server(() => {
    admin = signed_in("root")
    change = draft_change(admin, [add_title])
    body = `{"revision":1,"steps":{"event":[{"op":"add","field":"day","kind":"date"}]}}`
    expect admin.put(change, body).int_at("revision") == 2
    expect refusal(admin.put(change, body)) == "409 stale_revision"
    expect admin.get(change).text_at("types.event.day.kind") == "date"
  })
}

test "there are at most 200 types, and 100 open changes" {
  with_server(() => {
    admin = signed_in("root")
    types = List.filled_by(201, n => "{json.quote("t{n}")}:[{add_title}]")
    expect refusal(admin.post("/changes", `{"steps":{` + types.join(",") + "}}"))
      == "422 too_many_types"
    most = `{"steps":{` + types[..200].join(",") + "}}"
    expect admin.post("/changes", most).status() == 201

    for _ in 1..100 { _ = draft_change(admin, [add_title]) }
    expect refusal(admin.post("/changes", most)) == "409 too_many_changes"
  })
}
