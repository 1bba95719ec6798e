import tasks
import server/scenarios { anonymous }
import ./sample_steps { add_field }
import ./scenes { new_draft, publish_steps, refusal, rewrite, with_articles }

with scenarios

test "a draft may be unfinished, and says what it lacks" {
  with_articles((_, ann, _) => {
    draft = new_draft(ann, `{"title":"","byline":null,"minutes":"5"}`)
    expect ann.get(draft).json_at("fields") == `{"minutes":"5"}`
    expect ann.get(draft).json_at("missing") == `["title"]`
    expect anonymous().get(draft).status() == 401
  })
}

test "a draft holds only its type's fields, each of the right kind" {
  with_articles((_, ann, _) => {
    draft = new_draft(ann, `{}`)
    reply = ann.put(draft, `{"revision":1,"model_version":1,"fields":{"title":7}}`)
    expect refusal(reply) == "422 wrong_kind" and reply.text_at("field") == "fields.title"
    expect refusal(ann.put(draft, `{"revision":1,"model_version":1,"fields":{"x":7}}`))
      == "422 no_such_field"
    expect refusal(ann.post("/drafts", `{"content_type":"poem","model_version":1,"fields":{}}`))
      == "422 no_such_type"
  })
}

test "only its author edits a draft, though an administrator may discard it" {
  with_articles((admin, ann, bob) => {
    draft = new_draft(ann, `{}`)
    body = `{"revision":1,"model_version":1,"fields":{"title":"Mine"}}`
    expect refusal(bob.put(draft, body)) == "403 not_author"
    expect refusal(admin.put(draft, body)) == "403 not_author"
    expect refusal(bob.delete("{draft}?revision=1")) == "403 not_author"
    expect admin.delete("{draft}?revision=1").status() == 204
  })
}

test "a draft is discarded only by someone who has seen its latest revision" {
  with_articles((admin, ann, bob) => {
    draft = new_draft(ann, `{}`)
    rewrite(ann, draft, `{"title":"An afternoon's work"}`)
    saved = ann.get(draft)
    for sender in [admin, ann] {
      expect sender.delete(draft).status() == 400
      expect sender.delete("{draft}?revision=").status() == 400
      expect refusal(sender.delete("{draft}?revision=1")) == "409 stale_revision"
      expect refusal(sender.delete("{draft}?revision=3")) == "409 stale_revision"
    }

    for seen in 1..=2 {
      expect refusal(bob.delete("{draft}?revision={seen}")) == "403 not_author"
    }

    expect ann.get(draft).body == saved.body

    expect [admin, ann][each(0, 1)].delete("{draft}?revision=2").status() == 204
    expect ann.get(draft).status() == 404
  })
}

test "of a save and a discard from the same revision, one is refused" {
  with_articles((admin, ann, _) => {
    draft = new_draft(ann, `{}`)
    replies = simulate(only: [], () => tasks.map_index(2, n => {
      if n == 0 { return admin.delete("{draft}?revision=1") }
      ann.put(draft, `{"revision":1,"model_version":1,"fields":{"title":"Tea"}}`)
    }))

    statuses = replies.map(reply => reply.status()) + [ann.get(draft).status()]
    expect statuses == [204, 404, 404] or statuses == [409, 200, 200]
  })
}

test "of two saves from the same revision, one is refused" {
  with_articles((_, ann, _) => {
    draft = new_draft(ann, `{}`)
    replies = simulate(only: [], () => tasks.map_index(2, n => {
      ann.put(draft, `{"revision":1,"model_version":1,"fields":{"title":"` + "{n}" + `"}}`)
    }))

    expect replies.map(reply => reply.status()).sorted() == [200, 409]
    expect replies.any(reply => reply.body == ann.get(draft).body)
  })
}

test "fields that were written for an earlier shape are refused" {
  with_articles((admin, ann, _) => {
    publish_steps(admin, [add_field("summary")])
    other = admin.post("/changes", `{"steps":{"event":[{"op":"add","field":"day","kind":"date"}]}}`)
    expect admin.post("/changes/{other.text_at("id")}/publish", `{"revision":1}`).status() == 200

    // Version 3 left articles as they were in version 2.
    for version, status in [409, 409, 201, 201, 409] {
      body = `{"content_type":"article","fields":{},"model_version":` + "{version}}"
      expect ann.post("/drafts", body).status() == status
    }
  })
}

test "drafts are listed in pages, and by author" {
  with_articles((admin, ann, _) => {
    for writer in [ann, admin, ann] { _ = new_draft(writer, `{}`) }
    first = ann.get("/drafts?limit=2")
    expect first.int_at("drafts.size") == 2
    expect ann.get("/drafts?from={first.text_at("next")}").int_at("drafts.size") == 1
    expect ann.get("/drafts?author={first.text_at("drafts.0.author")}").int_at("drafts.size") == 2
  })
}
