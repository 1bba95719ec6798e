import server/scenarios { anonymous }
import ./scenes { draft_change, new_editor, refusal, signed_in, with_server }

with scenarios

const add_title = `{"op":"add","field":"title","kind":"text"}`

test "an administrator publishes the revision of a change that they've seen" {
  with_server(() => {
    admin = signed_in("root")
    change = draft_change(admin, [add_title])
    expect new_editor(admin, "ann").post("{change}/publish", `{"revision":1}`).status() == 403
    expect refusal(admin.post("{change}/publish", `{"revision":2}`)) == "409 stale_revision"
    expect admin.post("{change}/publish", `{"revision":1}`).int_at("model_version") == 1

    expect anonymous().get("/model").text_at("types.article.title.kind") == "text"
    expect anonymous().get("/model?model_version=0").json_at("types") == `{}`
    expect admin.post("{change}/publish", `{"revision":1}`).status() == 404
  })
}

test "a change that another has overtaken needs its steps sent again" {
  with_server(() => {
    admin = signed_in("root")
    (first, second) = (draft_change(admin, [add_title]), draft_change(admin, [add_title]))
    expect admin.post("{first}/publish", `{"revision":1}`).status() == 200
    expect refusal(admin.post("{second}/publish", `{"revision":1}`)) == "409 outdated_change"

    steps = `{"revision":1,"steps":{"article":[{"op":"rename","field":"title","to":"name"}]}}`
    expect admin.put(second, steps).int_at("base_version") == 1
    expect admin.post("{second}/publish", `{"revision":2}`).int_at("model_version") == 2
  })
}
