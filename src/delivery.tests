import server/scenarios { anonymous }
import ./sample_steps { loosen, remove_field, rename, retype, split_byline }
import ./scenes {
  draft_change, entries_with, new_entry, publish_accepting, publish_steps, refusal, with_articles,
  with_fields,
}

with scenarios

test "an older app reads entries through several versions" {
  with_articles((admin, ann, _) => {
    before = new_entry(ann, `{"title":"Tea","byline":"Ann Lee"}`)
    publish_steps(admin, [split_byline])
    publish_steps(admin, [rename("family", "surname")])
    after = new_entry(ann, `{"title":"Milk","given":"Bo","surname":"Ek"}`)

    app = anonymous()
    expect app.get("{before}?model_version=1").json_at("fields")
      == `{"title":"Tea","byline":"Ann Lee"}`
    expect app.get("{after}?model_version=1").json_at("fields")
      == `{"title":"Milk","byline":"Bo Ek"}`
    expect app.get("{after}?model_version=2").text_at("fields.family") == "Ek"
    expect app.get("{after}?model_version=2").int_at("model_version") == 2
    for version in [-1, 0, 4] {
      expect app.get("{after}?model_version={version}").status() == 404
    }
  })
}

test "an entry that doesn't fit the old shape is refused, and named in a list" {
  with_articles((admin, ann, _) => {
    publish_steps(admin, [loosen("title")])
    _ = new_entry(ann, `{"title":"Tea"}`)
    untitled = new_entry(ann, `{}`)
    expect refusal(anonymous().get("{untitled}?model_version=1")) == "409 entry_not_reversible"

    page = anonymous().get("/entries/article?model_version=1")
    expect page.int_at("entries.size") == 1 and page.text_at("entries.0.fields.title") == "Tea"
    expect untitled.ends_with(page.text_at("unavailable.0"))
  })
}

test "an app that knows a required field is refused once that's removed" {
  with_articles((admin, ann, _) => {
    entry = new_entry(ann, `{"title":"Tea","byline":"Ann"}`)
    change = draft_change(admin, [remove_field("title")])
    expect publish_accepting(admin, change, admin.get("{change}/trial")).status() == 200
    for path in [entry, "/entries/article"] {
      expect refusal(anonymous().get("{path}?model_version=1")) == "410 not_reversible"
      expect anonymous().get("{path}?model_version=2").status() == 200
    }
  })
}

test "steps that cancel out are still undone one by one" {
  with_fields(["title", "by", "on", "n"], (admin, ann, _) => {
    publish_steps(admin, [retype("n", "integer"), retype("n", "text")])
    entries = entries_with(ann, "n", ["12", "abc"])
    expect anonymous().get("{entries[0]}?model_version=1").json_at("fields") == `{"n":"12"}`
    expect refusal(anonymous().get("{entries[1]}?model_version=1")) == "409 entry_not_reversible"
  })
}
