import tasks
import server/scenarios { anonymous, power_loss, start }
import ./sample_steps { add_title, minutes_to_integer, remove_field, rename, retype }
import ./scenes {
  draft_change, entries_with, new_draft, new_editor, new_entry, publish_accepting, publish_steps,
  refusal, repair, revise_entry, signed_in, vague, with_articles, with_fields, with_server,
}

with scenarios

test "an administrator publishes the revision of a change that they've seen" {
  with_server(() => {
    admin = signed_in("root")
    change = draft_change(admin, [add_title])
    expect new_editor(admin, "ann").post("{change}/publish", `{"revision":1}`).status() == 403
    expect refusal(admin.post("{change}/publish", `{"revision":2}`)) == "409 stale_revision"
    expect admin.post("{change}/publish", `{"revision":1}`).int_at("model_version") == 1

    expect anonymous().get("/model").text_at("types.article.title.kind") == "text"
    expect anonymous().get("/model?model_version=0").json_at("types") == `{}`
    expect admin.post("{change}/publish", `{"revision":1}`).status() == 404
  })
}

test "a change that another has overtaken needs its steps sent again" {
  with_server(() => {
    admin = signed_in("root")
    (first, second) = (draft_change(admin, [add_title]), draft_change(admin, [add_title]))
    expect admin.post("{first}/publish", `{"revision":1}`).status() == 200
    expect refusal(admin.post("{second}/publish", `{"revision":1}`)) == "409 outdated_change"

    steps = `{"revision":1,"steps":{"article":[{"op":"rename","field":"title","to":"name"}]}}`
    expect admin.put(second, steps).int_at("base_version") == 1
    expect admin.post("{second}/publish", `{"revision":2}`).int_at("model_version") == 2
  })
}

const rename_title = rename("title", "headline")
const remove_byline = remove_field("byline")

test "a draft is converted along with its entry, and stays a draft" {
  with_articles((admin, ann, _) => {
    entry = new_entry(ann, `{"title":"Tea"}`)
    draft = revise_entry(ann, entry)
    edits = `{"revision":1,"model_version":1,"fields":{"title":"Secret"}}`
    expect ann.put(draft, edits).status() == 200
    publish_steps(admin, [rename_title])

    expect anonymous().get(entry).json_at("fields") == `{"headline":"Tea"}`
    expect ann.get(draft).json_at("fields") == `{"headline":"Secret"}`
    expect ann.post("{draft}/publish", `{"revision":3}`).json_at("fields")
      == `{"headline":"Secret"}`
  })
}

test "content that came after the trial still has to convert" {
  with_articles((admin, ann, _) => {
    change = draft_change(admin, [minutes_to_integer])
    expect admin.get("{change}/trial").int_at("repairs_needed") == 0
    item = if each(true, false) { new_entry(ann, vague) } else { new_draft(ann, vague) }
    expect refusal(admin.post("{change}/publish", `{"revision":1}`)) == "409 repairs_needed"
    expect ann.get(item).json_at("fields") == vague and ann.get(item).int_at("model_version") == 1
  })
}

test "only the losses that an administrator saw can be accepted" {
  with_articles((admin, ann, _) => {
    entry = new_entry(ann, `{"title":"Tea","byline":"Ann"}`)
    draft = new_draft(ann, `{"byline":"Bo"}`)
    change = draft_change(admin, [remove_byline])
    expect refusal(admin.post("{change}/publish", `{"revision":1}`)) == "409 losses_not_accepted"

    // There are as many losses as before, but one is of another value.
    seen = admin.get("{change}/trial")
    expect ann.put(draft, `{"revision":1,"model_version":1,"fields":{"byline":"Cy"}}`).status()
      == 200
    expect refusal(publish_accepting(admin, change, seen)) == "409 losses_changed"

    // An edit that adds no loss doesn't get in the way.
    seen_again = admin.get("{change}/trial")
    _ = new_entry(ann, `{"title":"Milk"}`)
    expect publish_accepting(admin, change, seen_again).int_at("losses_accepted") == 2
    expect anonymous().get(entry).json_at("fields") == `{"title":"Tea"}`
  })
}

test "what a draft loses is set aside until its author clears it" {
  with_articles((admin, ann, _) => {
    draft = new_draft(ann, `{"title":"Tea","byline":"Ann"}`)
    change = draft_change(admin, [remove_byline])
    expect publish_accepting(admin, change, admin.get("{change}/trial")).status() == 200

    kept = ann.put(draft, `{"revision":2,"model_version":2,"fields":{"title":"Tea"}}`)
    expect kept.json_at("set_aside") == `[{"model_version":1,"field":"byline","value":"Ann"}]`
    expect refusal(ann.post("{draft}/publish", `{"revision":3}`)) == "409 values_set_aside"
    edits = `{"revision":3,"model_version":2,"fields":{"title":"Tea"},"clear_set_aside":true}`
    expect ann.put(draft, edits).status() == 200
    expect ann.post("{draft}/publish", `{"revision":4}`).status() == 200
  })
}

test "a save that races a publication is converted or refused, and never dropped" {
  with_articles((admin, ann, _) => {
    draft = new_draft(ann, `{"title":"Old"}`)
    change = draft_change(admin, [rename_title])
    replies = simulate(only: [], () => tasks.map_index(2, n => {
      if n == 0 { return admin.post("{change}/publish", `{"revision":1}`) }
      ann.put(draft, `{"revision":1,"model_version":1,"fields":{"title":"New"}}`)
    }))

    expect replies[0].status() == 200
    is_saved = replies[1].status() == 200
    expect is_saved or refusal(replies[1]) == "409 stale_revision"
    expect ann.get(draft).text_at("fields.headline") == if is_saved { "New" } else { "Old" }
  })
}

test "whatever fails, the model and the content switch together" {
  with_articles((admin, ann, _) => {
    items = [
      new_entry(ann, `{"title":"Tea"}`),
      new_entry(ann, `{"title":"Tea"}`),
      new_draft(ann, `{"title":"Tea"}`),
    ]
    change = draft_change(admin, [rename_title])
    reply = simulate(() => admin.post("{change}/publish", `{"revision":1}`))
    power_loss()
    start([])

    is_published = anonymous().get("/model").int_at("model_version") == 2
    if reply.end is :status(200) { expect is_published }
    expected = if is_published { `{"headline":"Tea"}` } else { `{"title":"Tea"}` }
    for item in items { expect ann.get(item).json_at("fields") == expected }
    expect ann.get(change).status() == if is_published { 404 } else { 200 }
  })
}

test "a repair raises its entry's revision only if the entry's fields change" {
  with_fields(["title", "by", "on", "n"], (admin, ann, _) => {
    entries = entries_with(ann, "title", ["Tech", "Tech"])
    change =
      draft_change(admin, [retype("title", "text", `"values":[{"from":"Tech","to":"tech"}]`)])
    repair(ann, change, entries[0], `"Tech"`)
    repair(ann, change, entries[1], `"Science"`)
    expect ann.get("{change}/trial").int_at("losses") == 0

    expect admin.post("{change}/publish", `{"revision":1}`).status() == 200
    expect entries.map(entry => ann.get(entry).text_at("fields.title")) == ["Tech", "Science"]
    expect entries.map(entry => ann.get(entry).int_at("revision")) == [1, 2]
  })
}
