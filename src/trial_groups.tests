import server/scenarios { Reply, anonymous }
import ./sample_steps { loosen, retype, tighten }
import ./scenes {
  draft_change, entries_with, new_draft, publish_latest, publish_steps, refusal, repair,
  resend_steps, with_fields,
}

with scenarios

// Each group's value, trouble, result and count, as in `"07" loss 7 1`.
fn groups_in(page: Reply) -> List<Text> {
  List.filled_by(page.int_at("groups.size"), at => {
    (value, becomes) = (page.json_at("groups.{at}.value"), page.json_at("groups.{at}.becomes"))
    "{value} {page.text_at("groups.{at}.trouble")} {becomes} {page.int_at("groups.{at}.count")}"
  })
}

test "the groups show what's left as rows are added" {
  with_fields(["minutes"], (admin, ann, _) => {
    publish_steps(admin, [tighten("minutes")])
    entries = entries_with(ann, "minutes", ["5 min", "TBC", "07", "TBC", "8"])
    draft = new_draft(ann, `{"minutes":"TBC"}`)
    change = draft_change(admin, [retype("minutes", "integer")])
    path = "{change}/values?type=article&step=0"
    expected: List<Text> = [
      `"TBC" needs_repair null 3`,
      `"5 min" needs_repair null 1`,
      `"07" loss 7 1`,
    ]
    expect groups_in(ann.get(path)) == expected
    first = ann.get("{path}&limit=2")
    second = ann.get("{path}&limit=2&from={first.text_at("next")}")
    expect groups_in(first) == expected[..2] and groups_in(second) == expected[2..]
    expect second.json_at("next") == "null"

    rows = `"values":[{"from":"5 min","to":5},{"from":"TBC","to":null}]`
    expect resend_steps(admin, change, [retype("minutes", "integer", rows)]).status() == 200
    left = ann.get("{path}&only=needs_repair")
    expect groups_in(left) == [`"TBC" needs_repair null 2`] and left.int_at("revision") == 2
    expect groups_in(ann.get("{path}&only=loss"))
      == [`"TBC" loss null 1`, `"5 min" loss 5 1`, `"07" loss 7 1`]
    expect ann.get("{change}/trial").int_at("losses") == 3

    for at in [1, 3] { repair(ann, change, entries[at], "1") }
    expect publish_latest(admin, change).status() == 200
    expect ann.get(draft).json_at("fields") == `{}`
    expect ann.get(draft).text_at("set_aside.0.value") == "TBC"
    expect anonymous().get("{entries[0]}?model_version=2").json_at("fields.minutes") == `"5"`
  })
}

test "the groups are only for the team, and for a step of a current change" {
  with_fields(["minutes"], (admin, ann, _) => {
    path = "{draft_change(admin, [retype("minutes", "integer")])}/values"
    expect ann.get("{path}?type=article&step=0").body == `{"revision":1,"groups":[],"next":null}`
    expect anonymous().get("{path}?type=article&step=0").status() == 401
    for query in ["type=article&step=1", "type=article&step=-1", "type=event&step=0"] {
      expect ann.get("{path}?{query}").status() == 404
    }

    for query in ["type=article", "step=0", "type=article&step=0&from=x"] {
      expect ann.get("{path}?{query}").status() == 400
    }

    publish_steps(admin, [loosen("minutes")])
    expect refusal(ann.get("{path}?type=article&step=0")) == "409 outdated_change"
  })
}

test "any step has groups, of its own type's findings alone" {
  with_fields(["note"], (admin, ann, _) => {
    added =
      admin.post("/changes", `{"steps":{"event":[{"op":"add","field":"note","kind":"text"}]}}`)
    expect publish_latest(admin, "/changes/{added.text_at("id")}").status() == 200
    event = `{"content_type":"event","model_version":2,"fields":{"note":"a"}}`
    expect ann.post("/drafts", event).status() == 201
    _ = entries_with(ann, "note", ["a", "b", "b"])

    steps = `[{"op":"remove","field":"note"},{"op":"add","field":"day","kind":"date"},`
      + `{"op":"make_required","field":"day"}]`
    change = admin.post("/changes", `{"steps":{"event":` + steps + `,"article":` + steps + "}}")
    path = "/changes/{change.text_at("id")}/values?type=article"
    expect groups_in(ann.get("{path}&step=0")) == [`"b" loss null 2`, `"a" loss null 1`]
    expect groups_in(ann.get("{path}&step=1")).is_empty()
    expect groups_in(ann.get("{path}&step=2")) == ["null needs_repair null 3"]
  })
}

test "dealing with one page's groups doesn't make the next page skip any" {
  with_fields(["minutes"], (admin, ann, _) => {
    entries = entries_with(ann, "minutes", ["c", "b", "a"])
    change = draft_change(admin, [retype("minutes", "integer")])
    path = "{change}/values?type=article&step=0&limit=1"
    next = ann.get(path).text_at("next")
    repair(ann, change, entries[0], "1")
    expect groups_in(ann.get("{path}&from={next}")) == [`"b" needs_repair null 1`]
  })
}

// slow/known_values.py has a hundred entries for each value.
test "a thousand groups come in pages, and one change has room for a row for each" {
  set_time_limit(120s)
  with_fields(["minutes"], (admin, ann, _) => {
    texts = List.filled_by(1000, at => "{at + 1} min")
    for text in texts { _ = new_draft(ann, `{"minutes":"` + text + `"}`) }
    change = draft_change(admin, [retype("minutes", "integer")])
    path = "{change}/values?type=article&step=0&limit=200"
    var page = ann.get(path), groups = groups_in(page)
    while page.json_at("next") != "null" {
      page = ann.get("{path}&from={page.text_at("next")}")
      groups.extend(groups_in(page))
    }

    expect groups == texts.map(text => `"` + text + `" needs_repair null 1`)

    rows = List.filled_by(1000, at => `{"from":"` + texts[at] + `","to":` + "{at + 1}}")
    step = retype("minutes", "integer", `"values":[` + rows.join(",") + "]")
    expect resend_steps(admin, change, [step]).status() == 200
    expect publish_latest(admin, change).int_at("losses_accepted") == 1000
  })
}
