import tasks
import server/scenarios { anonymous, kill, start }
import ./scenes { new_draft, new_entry, refusal, revise_entry, with_articles }

with scenarios

test "a draft goes live only when it's finished, and its author publishes it" {
  with_articles((admin, ann, _) => {
    draft = new_draft(ann, `{"byline":"Ann Lee"}`)
    expect refusal(ann.post("{draft}/publish", `{"revision":1}`)) == "422 missing_field"
    expect ann.put(draft, `{"revision":1,"model_version":1,"fields":{"title":"Tea"}}`).status()
      == 200
    expect refusal(ann.post("{draft}/publish", `{"revision":1}`)) == "409 stale_revision"
    expect refusal(admin.post("{draft}/publish", `{"revision":2}`)) == "403 not_author"
    expect anonymous().get("/entries/article").int_at("entries.size") == 0

    id = ann.post("{draft}/publish", `{"revision":2}`).text_at("id")
    kill()
    start([])
    expect anonymous().get("/entries/article/{id}").json_at("fields") == `{"title":"Tea"}`
    expect ann.get(draft).status() == 404
  })
}

test "when two editors publish drafts of one entry, the second has to see the first's work" {
  with_articles((_, ann, bob) => {
    entry = new_entry(ann, `{"title":"Tea"}`)
    editors = [ann, bob]
    paths = editors.map(editor => revise_entry(editor, entry))
    replies = simulate(only: [], () => tasks.map_index(2, n => {
      editors[n].post("{paths[n]}/publish", `{"revision":1}`)
    }))

    late = if replies[0].status() == 200 { 1 } else { 0 }
    expect replies[1 - late].int_at("revision") == 2
      and refusal(replies[late]) == "409 entry_changed"
    again = editors[late].post("{paths[late]}/publish", `{"revision":1,"replaces_revision":2}`)
    expect again.int_at("revision") == 3
  })
}

test "an old draft doesn't bring back a withdrawn entry" {
  with_articles((_, ann, _) => {
    entry = new_entry(ann, `{"title":"Tea"}`)
    draft = revise_entry(ann, entry)
    expect refusal(ann.delete("{entry}?revision=2")) == "409 stale_revision"
    expect ann.delete("{entry}?revision=1").status() == 204
    expect refusal(ann.post("{draft}/publish", `{"revision":1}`)) == "409 entry_withdrawn"
    expect anonymous().get(entry).status() == 404
  })
}

test "entries are listed in pages" {
  with_articles((_, ann, _) => {
    for _ in 0..3 { _ = new_entry(ann, `{"title":"Tea"}`) }
    first = anonymous().get("/entries/article?limit=2")
    expect first.int_at("entries.size") == 2
    last = anonymous().get("/entries/article?from={first.text_at("next")}")
    expect last.int_at("entries.size") == 1 and last.json_at("next") == "null"
    expect anonymous().get("/entries/poem").status() == 404
  })
}
