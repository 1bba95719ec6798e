// What becomes of a repair while its change is edited and other repairs are saved.
import tasks
import server/scenarios { TestClient }
import ./sample_steps { retype, split, tighten }
import ./scenes {
  Revisions, draft_change, entries_with, has_fields, new_entry, outcomes, publish_latest, refusal,
  repair, resend_steps, send_repair, send_repair_at, with_fields,
}

with scenarios

test "a repair beats its step's default, whether that's added, dropped or changed" {
  with_fields(["title", "by", "on", "n"], (admin, ann, _) => {
    entries = entries_with(ann, "title", ["A", "B"])
    change = draft_change(admin, [tighten("by")])
    repair(ann, change, entries[0], `"Ann Lee"`)
    for default in [`"Desk"`, "", `"Staff"`] {
      expect resend_steps(admin, change, [tighten("by", default)]).status() == 200
      expect outcomes(ann, change, entries, "by")
        == [`"Ann Lee"`, if default.is_empty() { "needs_repair" } else { default }]
    }

    expect publish_latest(admin, change).status() == 200
    expect entries.map(entry => ann.get(entry).text_at("fields.by")) == ["Ann Lee", "Staff"]
    expect entries.map(entry => ann.get(entry).int_at("revision")) == [2, 1]
  })
}

const split_by = split("by", "given", "family")

test "a default that would undo a later step's repair is refused" {
  with_fields(["title", "by", "on", "n"], (admin, ann, _) => {
    entry = new_entry(ann, `{"title":"A"}`)
    later = split_by + "," + tighten("family")
    change = draft_change(admin, [tighten("by"), later])
    expect send_repair(ann, change, entry, 2, "null", `"Lee"`).status() == 200

    before = ann.get(change)
    refused = resend_steps(admin, change, [tighten("by", `"Staff Writer"`), later])
    expect refusal(refused) == "409 repair_in_use" and refused.text_at("field") == entry
    expect ann.get(change).body == before.body

    expect resend_steps(admin, change, [tighten("by", `"Staff"`), later]).status() == 200
    preview = ann.get("{change}/preview?item={entry}")
    expect has_fields(preview, `{"title":"A","given":"Staff","family":"Lee"}`)
    expect preview.int_at("findings.size") == 0
  })
}

test "a repair stays with its step when an equal step for another field comes or goes" {
  with_fields(["title", "by", "on", "n"], (admin, ann, _) => {
    entry = new_entry(ann, `{"title":"A"}`)
    keeping_name = split("by", "given", "by")
    whole = tighten("by", `"Staff"`) + "," + keeping_name
    (first, step, then) = each((keeping_name, 1, whole), (whole, 2, keeping_name))
    change = draft_change(admin, [first, tighten("by")])
    expect send_repair(ann, change, entry, step, "null", `"Lee"`).status() == 200

    expect resend_steps(admin, change, [then, tighten("by", `"Doe"`)]).status() == 200
    expect outcomes(ann, change, [entry], "by") == [`"Lee"`]
  })
}

test "options are checked even if another step's earlier ones no longer fit" {
  with_fields(["title", "by", "on", "n"], (admin, ann, _) => {
    entry = new_entry(ann, `{"n":"TBC"}`)
    dated = retype("on", "date", `"date_formats":["DD/MM/YYYY"]`)
    change = draft_change(admin, [retype("n", "integer"), tighten("n"), dated])
    expect send_repair(ann, change, entry, 1, "null", "5").status() == 200
    scenes.publish_steps(admin, [retype("on", "date")])

    zero = retype("n", "integer", `"values":[{"from":"TBC","to":0}]`)
    refused = resend_steps(admin, change, [zero, tighten("n"), retype("on", "date")])
    expect refusal(refused) == "409 repair_in_use"
  })
}

test "new options are refused just if they'd undo a repair, whichever option has been outgrown" {
  with_fields(["title", "by", "on", "n"], (admin, ann, _) => {
    (for_text, for_boolean) = each(
      (tighten("by", `"Staff"`), tighten("by", "true")),
      (retype("by", "date", `"date_formats":["DD/MM/YYYY"]`), retype("by", "date")),
      (retype("by", "text_list", `"separator":","`), retype("by", "text_list")),
      (retype("by", "text", `"values":[{"from":"a","to":"b"}]`), retype("by", "text")),
    )
    entry = new_entry(ann, `{"n":"TBC"}`)
    change = draft_change(admin, [retype("n", "integer"), tighten("n"), for_text])
    expect send_repair(ann, change, entry, 1, "null", "5").status() == 200

    // `by` becomes a boolean, in this change or in one that's published first.
    var others = copy for_boolean
    if each(true, false) {
      scenes.publish_steps(admin, [retype("by", "boolean")])
    } else {
      others = retype("by", "boolean") + "," + others
    }

    to = each("0", "null")
    row = retype("n", "integer", `"values":[{"from":"TBC","to":` + to + "}]")
    reply = resend_steps(admin, change, [row, tighten("n", "7"), others])
    if to == "0" {
      expect refusal(reply) == "409 repair_in_use"
    } else {
      expect outcomes(ann, change, [entry], "n") == ["loss 5"]
    }
  })
}

test "a row that a repair depends on can't be dropped along with options that no longer fit" {
  with_fields(["title", "by", "on", "n"], (admin, ann, _) => {
    entry = new_entry(ann, `{"on":"1900-01-01"}`)
    row = `{"from":"1900-01-01","to":null}`
    options = `"date_formats":["DD/MM/YYYY"],"values":[{"from":"TBC","to":null},` + row + "]"
    change = draft_change(admin, [retype("on", "date", options), tighten("on")])
    expect send_repair(ann, change, entry, 1, "null", `"1987-06-05"`).status() == 200
    scenes.publish_steps(admin, [retype("on", "date")])

    expect refusal(resend_steps(admin, change, [retype("on", "date"), tighten("on")]))
      == "409 repair_in_use"
    with_row = retype("on", "date", `"values":[` + row + "]")
    expect resend_steps(admin, change, [with_row, tighten("on")]).status() == 200
    expect outcomes(ann, change, [entry], "on") == [`loss "1987-06-05"`]
  })
}

test "a repair whose step is out of the change outlasts the repair of another field" {
  with_fields(["title", "by", "on", "n"], (admin, ann, bob) => {
    (fields, is_live) = (`{"on":"01/05/2026","n":"x"}`, each(true, false))
    item = if is_live { new_entry(ann, fields) } else { scenes.new_draft(ann, fields) }
    change = draft_change(admin, [retype("on", "date"), retype("n", "integer")])
    repair(ann, change, item, `"2026-01-05"`)
    expect resend_steps(admin, change, [retype("n", "integer")]).status() == 200
    if is_live { repair(bob, change, item, "1") } else { repair(admin, change, item, "null") }
    scenarios.kill()
    scenarios.start([])

    dated = retype("on", "date", `"date_formats":["DD/MM/YYYY"]`)
    expect resend_steps(admin, change, [dated, retype("n", "integer")]).status() == 200
    expected = if is_live { `{"on":"2026-01-05","n":1}` } else { `{"on":"2026-01-05"}` }
    preview = ann.get("{change}/preview?item={item}")
    expect has_fields(preview, expected)
    expect preview.json_at("findings")
      == if is_live { "[]" } else { `[{"trouble":"loss","step":1,"field":"n","value":"x"}]` }

    expect publish_latest(admin, change).status() == 200
    expect has_fields(ann.get(item), expected)
  })
}

test "a value that was given up needs repair while its field is required" {
  with_fields(["title", "by", "on", "n"], (admin, ann, _) => {
    entries = entries_with(ann, "on", ["01/01/1900"])
    change = draft_change(admin, [retype("on", "date")])
    repair(ann, change, entries[0], "null")
    dated = retype("on", "date", `"date_formats":["DD/MM/YYYY"]`)
    expect resend_steps(admin, change, [dated]).status() == 200
    expect outcomes(ann, change, entries, "on") == ["loss"]

    expect resend_steps(admin, change, [tighten("on"), dated]).status() == 200
    expect ann.get("{change}/preview?item={entries[0]}").json_at("findings")
      == `[{"trouble":"needs_repair","step":1,"field":"on","value":"01/01/1900"}]`
    expect refusal(publish_latest(admin, change)) == "409 repairs_needed"
    expect resend_steps(admin, change, [dated]).status() == 200
    expect outcomes(ann, change, entries, "on") == ["loss"]

    scenes.publish_steps(admin, [tighten("on")])
    expect resend_steps(admin, change, [dated]).status() == 200
    expect outcomes(ann, change, entries, "on") == ["needs_repair"]
    (saw, day) = (`"01/01/1900"`, `"1987-06-05"`)
    expect refusal(send_repair(ann, change, entries[0], 0, saw, day)) == "409 stale_revision"
    expect send_repair(ann, change, entries[0], 0, saw, day, seen: 1).status() == 200
    expect publish_latest(admin, change).status() == 200
    expect ann.get(entries[0]).json_at("fields.on") == day
  })
}

test "a default doesn't stand in for a repair that's of the wrong kind now" {
  with_fields(["title", "by", "on", "n"], (admin, ann, _) => {
    entry = new_entry(ann, `{"title":"A"}`)
    change = draft_change(admin, [tighten("n")])
    repair(ann, change, entry, `"ten"`)
    expect resend_steps(admin, change, [retype("n", "integer"), tighten("n", "0")]).status() == 200

    preview = ann.get("{change}/preview?item={entry}")
    expect preview.json_at("findings") == `[{"trouble":"needs_repair","step":1,"field":"n"}]`
    expect has_fields(preview, `{"title":"A"}`)
  })
}

test "a mistyped repair is replaced by sending it again with the latest repairs_revision" {
  with_fields(["title", "by", "on", "n"], (admin, ann, bob) => {
    entry = new_entry(ann, `{"on":"soon","n":"about 1970"}`)
    change = draft_change(admin, [retype("on", "date"), retype("n", "integer")])
    repair(bob, change, entry, `"2026-03-01"`)
    repair(ann, change, entry, "1790")

    saw = `"about 1970"`
    stale: List<Int?> = [none, 1]
    for seen in stale {
      expect refusal(send_repair(ann, change, entry, 1, saw, "1970", seen)) == "409 stale_revision"
    }

    expect refusal(send_repair(ann, change, entry, 1, saw, `"x"`, seen: 2)) == "422 bad_repair"
    expect send_repair(ann, change, entry, 1, saw, "1970", seen: 2).status() == 200
    preview = ann.get("{change}/preview?item={entry}")
    expect has_fields(preview, `{"on":"2026-03-01","n":1970}`)
    expect preview.int_at("repairs.size") == 2 and preview.int_at("repairs_revision") == 3

    for (step, other) in [(1, `"about 1971"`), (0, saw), (-1, saw), (2, saw)] {
      expect refusal(send_repair(ann, change, entry, step, other, "1970", seen: 3))
        == "409 no_such_finding"
    }
  })
}

test "of two editors who replace a repair at once, one is refused" {
  with_fields(["title", "by", "on", "n"], (admin, ann, bob) => {
    entry = new_entry(ann, `{"n":"TBC"}`)
    change = draft_change(admin, [retype("n", "integer")])
    repair(admin, change, entry, "9")
    editors = [ann, bob]
    named = Revisions { change: 1, item: 1, repairs: 1 }
    replies = simulate(only: [], () => tasks.map_index(2, n => {
      send_repair_at(editors[n], change, entry, 0, `"TBC"`, "{n}", named)
    }))

    first = if replies[0].status() == 200 { 0 } else { 1 }
    expect refusal(replies[1 - first]) == "409 stale_revision"
    expect outcomes(ann, change, [entry], "n") == ["{first}"]
  })
}

test "only its author replaces a repair that gave a draft a value" {
  with_fields(["title", "by", "on", "n"], (admin, ann, bob) => {
    (draft, saw) = (scenes.new_draft(ann, `{"n":"about 1970"}`), `"about 1970"`)
    change = draft_change(admin, [retype("on", "date"), retype("n", "integer")])
    repair(ann, change, draft, "1790")

    // The 403 comes before any revision is looked at.
    late = Revisions { change: 1, item: 0 }
    for other in [admin, bob] {
      expect refusal(send_repair(other, change, draft, 1, saw, "null", seen: 1)) == "403 not_author"
      expect refusal(send_repair_at(other, change, draft, 1, saw, "null", late)) == "403 not_author"
    }

    expect send_repair(ann, change, draft, 1, saw, "1970", seen: 1).int_at("fields.n") == 1970
  })
}

test "a repair can't be replaced while its step meets another value" {
  with_fields(["title", "by", "on", "n"], (admin, ann, _) => {
    entry = new_entry(ann, `{"n":"TBC"}`)
    change = draft_change(admin, [retype("n", "integer")])
    repair(ann, change, entry, "5")
    seven = retype("n", "text", `"values":[{"from":"TBC","to":"7"}]`)
    expect resend_steps(admin, change, [seven, retype("n", "integer")]).status() == 200
    expect refusal(send_repair(ann, change, entry, 1, `"TBC"`, "6", seen: 1))
      == "409 no_such_finding"
  })
}

test "a repair that another leaves unused is kept, and comes back when that one is replaced" {
  with_fields(["title", "by", "on", "n"], (admin, ann, _) => {
    draft = scenes.new_draft(ann, `{"n":"07"}`)
    change = draft_change(admin, [retype("n", "integer"), retype("n", "boolean")])
    expect send_repair(ann, change, draft, 1, "7", "true").status() == 200
    expect refusal(send_repair(admin, change, draft, 0, `"07"`, "null")) == "409 stale_revision"
    expect send_repair(admin, change, draft, 0, `"07"`, "null", seen: 1).status() == 200
    expect outcomes(ann, change, [draft], "n") == ["loss"]

    expect send_repair(ann, change, draft, 0, `"07"`, "7", seen: 2).status() == 200
    expect outcomes(ann, change, [draft], "n") == ["true"]
  })
}
