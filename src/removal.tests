// What older apps read after a field is removed.
import json
import server/scenarios { TestClient, anonymous, kill, start }
import ./model { Fields }
import ./sample_steps { loosen, remove_field, rename, retype, split }
import ./scenes {
  draft_change, new_draft, new_entry, publish_latest, publish_steps, refusal, with_fields,
}

with scenarios

// Publishes the removal, and returns how many losses that accepted.
fn remove(admin: TestClient, field: Str) -> Int {
  publish_latest(admin, draft_change(admin, [remove_field(field)])).int_at("losses_accepted")
}

// That version has just these entries, each at revision 1, both by id and in its list.
fn expect_reads(version: Int, entries: [Text], fields: [Str]) {
  page = anonymous().get("/entries/article?model_version={version}")
  expect page.int_at("entries.size") == entries.size and page.int_at("unavailable.size") == 0
  for at, entry in entries {
    reply = anonymous().get("{entry}?model_version={version}")
    expect json.decode<Fields>(reply.json_at("fields")) == json.decode<Fields>(fields[at])
    expect reply.int_at("model_version") == version and reply.int_at("revision") == 1
    expect page.json_at("entries.{at}") == reply.body
  }
}

// That version is refused its only entry.
fn expect_unavailable(version: Int, entry: Str) {
  expect refusal(anonymous().get("{entry}?model_version={version}")) == "409 entry_not_reversible"
  page = anonymous().get("/entries/article?model_version={version}")
  expect page.int_at("entries.size") == 0 and entry.ends_with(page.text_at("unavailable.0"))
}

test "an older app reads on without an optional field, whose values are still losses" {
  with_fields(["name", "fax", "born"], required: ["name"], (admin, ann, _) => {
    entries: List<Text> = [
      new_entry(ann, `{"name":"Ann Lee","fax":"555"}`),
      new_entry(ann, `{"name":"Bob Ray"}`),
    ]
    draft = new_draft(ann, `{"name":"Cy","fax":"777"}`)
    change = draft_change(admin, [remove_field("fax")])
    expect admin.get("{change}/trial").int_at("losses") == 2
    expect refusal(admin.post("{change}/publish", `{"revision":1}`)) == "409 losses_not_accepted"
    expect_reads(1, entries, [`{"name":"Ann Lee","fax":"555"}`, `{"name":"Bob Ray"}`])

    expect publish_latest(admin, change).status() == 200
    if each(false, true) {
      kill()
      start([])
    }

    expect_reads(1, entries, [`{"name":"Ann Lee"}`, `{"name":"Bob Ray"}`])
    expect ann.get(draft).text_at("set_aside.0.value") == "777"
    expect anonymous().get("/model?model_version=1").text_at("types.article.fax.kind") == "text"
    old_draft = `{"content_type":"article","model_version":1,"fields":{"name":"Di"}}`
    expect refusal(ann.post("/drafts", old_draft)) == "409 stale_model"
  })
}

test "a removed field is left out whatever it was called, and the others are converted back" {
  with_fields(["name", "fax", "born"], required: ["name"], (admin, ann, _) => {
    entry = new_entry(ann, `{"name":"Ann Lee","fax":"555","born":"1970"}`)
    publish_steps(admin, [rename("fax", "telefax"), retype("born", "integer")])
    expect remove(admin, "telefax") == 1
    expect_reads(1, [entry], [`{"name":"Ann Lee","born":"1970"}`])
    for version in [2, 3] {
      expect_reads(version, [entry], [`{"name":"Ann Lee","born":1970}`])
    }
  })
}

test "the other part of a split is shown alone" {
  with_fields(["name", "fax", "born"], required: ["name"], (admin, ann, _) => {
    entries: List<Text> = [new_entry(ann, `{"name":"Ann Lee"}`), new_entry(ann, `{"name":"Cher"}`)]
    publish_steps(admin, [split("name", "given", "family")])
    expect remove(admin, "family") == 1
    expect_reads(1, entries, [`{"name":"Ann"}`, `{"name":"Cher"}`])
    expect_reads(2, entries, [`{"given":"Ann"}`, `{"given":"Cher"}`])
  })
}

test "removing a required field afterward ends every version that had it" {
  with_fields(["name", "fax", "born"], required: ["name"], (admin, ann, _) => {
    entry = new_entry(ann, `{"name":"Ann Lee","fax":"555","born":"1970"}`)
    expect remove(admin, "fax") == 1
    expect_reads(1, [entry], [`{"name":"Ann Lee","born":"1970"}`])

    expect remove(admin, "name") == 1
    for version in [1, 2] {
      for path in [entry, "/entries/article"] {
        expect refusal(anonymous().get("{path}?model_version={version}")) == "410 not_reversible"
      }
    }

    expect_reads(3, [entry], [`{"born":"1970"}`])
  })
}

test "an entry is available again once the value that didn't convert back is removed" {
  with_fields(["name", "fax", "born"], required: ["name"], (admin, ann, _) => {
    publish_steps(admin, [retype("fax", "text_list", `"separator":", "`)])
    entry = new_entry(ann, `{"name":"Cy","fax":["1, 2"]}`)
    expect_unavailable(1, entry)

    expect remove(admin, "fax") == 1
    for version in [1, 2] { expect_reads(version, [entry], [`{"name":"Cy"}`]) }
  })
}

test "a version that requires the field is never given an entry without it" {
  with_fields(["name", "fax", "born"], required: ["name"], (admin, ann, _) => {
    entry = new_entry(ann, `{"name":"Ann Lee","born":"1970"}`)
    publish_steps(admin, [loosen("name")])
    expect remove(admin, "name") == 1
    expect_unavailable(1, entry)
    expect_reads(2, [entry], [`{"born":"1970"}`])
  })
}
