import json
import server/scenarios { anonymous }
import ./sample_steps { minutes_to_integer, remove_field }
import ./scenes {
  a_few, draft_change, new_draft, new_entry, publish_accepting, revise_entry, rewrite, send_repair,
  vague, with_articles, with_fields,
}

with scenarios

test "a trial covers every entry and draft, and changes none" {
  with_articles((admin, ann, _) => {
    fine = new_entry(ann, `{"title":"Tea","minutes":"5"}`)
    lossy = new_entry(ann, `{"title":"Milk","minutes":"05"}`)
    stuck = new_draft(ann, `{"minutes":"a few"}`)
    change = draft_change(admin, [minutes_to_integer])

    tried = ann.get("{change}/trial")
    expect ["entries_tried", "drafts_tried", "repairs_needed", "losses", "items.size"].map(
      name => tried.int_at(name)
    ) == [2, 1, 1, 1, 2]
    expect ann.get("{change}/trial?only=loss").text_at("items.0.item") == lossy

    repairs = ann.get("{change}/trial?only=needs_repair")
    expect repairs.int_at("items.size") == 1 and repairs.text_at("items.0.item") == stuck
    expect repairs.text_at("items.0.findings.0.value") == "a few"
    expect anonymous().get(fine).json_at("fields.minutes") == `"5"`
    expect anonymous().get("{change}/trial").status() == 401
  })
}

test "a trial's pages list each troubled item once" {
  with_articles((admin, ann, _) => {
    troubled = [new_entry(ann, vague), new_draft(ann, vague), new_entry(ann, vague)]
    change = draft_change(admin, [minutes_to_integer])

    var from = ""
    for at, item in troubled.sorted() {
      page = ann.get("{change}/trial?limit=1&from={from}")
      expect page.text_at("items.0.item") == item and page.int_at("repairs_needed") == 3
      if at < 2 { from = page.text_at("next") } else { expect page.json_at("next") == "null" }
    }
  })
}

test "a trial covers each type that has steps and no other, in the order of their paths" {
  with_articles((admin, ann, _) => {
    add_note = `[{"op":"add","field":"note","kind":"text"}]`
    types = ["a", "a1", "a_b", "b"]
    new_types = types.map(name => "{json.quote(name)}:{add_note}").join(",")
    first = admin.post("/changes", `{"steps":{` + new_types + "}}").text_at("id")
    expect admin.post("/changes/{first}/publish", `{"revision":1}`).status() == 200

    var lossy = List<Text>()
    for name in types.reversed() {
      body = `{"model_version":2,"fields":{"note":"x"},"content_type":"` + name + `"}`
      draft = ann.post("/drafts", body).text_at("id")
      entry =
        "/entries/{name}/{ann.post("/drafts/{draft}/publish", `{"revision":1}`).text_at("id")}"
      revision = revise_entry(ann, entry)
      if name != "b" { lossy.extend([entry, revision]) }
    }

    removals = types[..3].map(name => json.quote(name) + `:[{"op":"remove","field":"note"}]`)
    change = admin.post("/changes", `{"steps":{` + removals.join(",") + "}}").text_at("id")
    tried = ann.get("/changes/{change}/trial")
    expect List.filled_by(tried.int_at("items.size"), at => tried.text_at("items.{at}.item"))
      == lossy.sorted()
  })
}

test "a trial lists every finding of an item, beside one that's been repaired" {
  with_articles((admin, ann, _) => {
    entry = new_entry(ann, `{"title":"Tea","byline":"Ann","minutes":"a few"}`)
    change =
      draft_change(admin, [minutes_to_integer, remove_field("byline"), remove_field("title")])
    expect send_repair(ann, change, entry, 0, a_few, "3").status() == 200

    tried = admin.get("{change}/trial")
    expect tried.int_at("losses") == 2 and tried.int_at("items.0.findings.size") == 2
    expect [0, 1].map(at => tried.text_at("items.0.findings.{at}.value")) == ["Ann", "Tea"]
  })
}

test "a later page's fingerprint doesn't accept a loss that came to an earlier page unseen" {
  with_articles((admin, ann, _) => {
    for _ in 0..2 { _ = new_entry(ann, `{"title":"Tea","byline":"Ann"}`) }
    change = draft_change(admin, [remove_field("byline")])
    first = admin.get("{change}/trial?limit=1")

    // Drafts come before entries, so this belongs on the page that has been read.
    _ = new_draft(ann, `{"byline":"Bo"}`)
    last = admin.get("{change}/trial?limit=1&from={first.text_at("next")}")
    expect last.json_at("next") == "null" and not last.contains(`"Bo"`)
    expect last.int_at("losses") == 3 and not last.contains("losses_fingerprint")
  })
}

// An edit to one of three entries, which gives it a byline that's never been used, or takes it
// away.
type Place = first | second | third
data Edit { entry: Place, has_byline: Bool }

test "the last page of a trial accepts only losses that its pages showed" (edits: [Edit?; 2]) {
  with_articles((admin, ann, _) => {
    var bylines: List<Text?> = ["A", "B", "C"]
    entries = ["A", "B", "C"].map(name => new_entry(ann, `{"title":"T","byline":"` + name + `"}`))
    change = draft_change(admin, [remove_field("byline")])

    var page = admin.get("{change}/trial?limit=1"), shown = copy page.body
    for at, planned in edits {
      if page.json_at("next") == "null" { break }
      if planned is some(it) {
        byline: Text? = if it.has_byline { "New {at}" } else { none }
        fields = json.object().put("title", "T").put("byline", byline else "")
        rewrite(ann, entries[Int(it.entry)], fields.finish())
        bylines[Int(it.entry)] = byline
      }

      page = admin.get("{change}/trial?limit=1&from={page.text_at("next")}")
      shown.add(page.body)
    }

    if not page.contains("losses_fingerprint") {
      expect edits.any(planned => planned is not none)
      return
    }

    expect publish_accepting(admin, change, page).status() == 200
    for byline in bylines { expect shown.contains(json.quote(byline else continue)) }
  })
}

test "a page of the trial or of its groups ends early once its values are large" {
  set_time_limit(120s)
  with_fields(["title", "by", "on", "n"], (admin, ann, _) => {
    for letter in ["a", "b", "c", "d", "e", "f"] {
      _ = new_draft(ann, json.object().put("title", letter.repeat(900_000)).finish())
    }

    change = draft_change(admin, [remove_field("title")])
    first = admin.get("{change}/trial?limit=200")
    second = admin.get("{change}/trial?limit=200&from={first.text_at("next")}")
    expect first.int_at("items.size") == 5 and first.int_at("losses") == 6
    expect second.int_at("items.size") == 1 and second.int_at("losses") == 6
    expect second.json_at("next") == "null"

    path = "{change}/values?type=article&step=0&limit=200"
    groups = admin.get(path)
    rest = admin.get("{path}&from={groups.text_at("next")}")
    expect groups.int_at("groups.size") == 5 and rest.int_at("groups.size") == 1
    expect rest.json_at("next") == "null"

    expect publish_accepting(admin, change, second).int_at("losses_accepted") == 6
  })
}
