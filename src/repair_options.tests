// A repair beats its own step's options, and new options can't undo a later step's repair.
// repair_options_generated.tests has generated runs.
import tasks
import server/scenarios
import ./sample_steps { add_field, minutes_to_integer, require_family, retype, split, tighten }
import ./scenes {
  Revisions, draft_change, entries_with, has_fields, new_entry, outcomes, publish_latest,
  publish_steps, refusal, repair, resend_steps, send_repair, send_repair_at, with_fields,
  withdraw_repairs,
}

with scenarios

test "a repair beats the options that its step is given later" {
  with_fields(["on"], (admin, ann, _) => {
    entries = entries_with(ann, "on", ["01/05/2026", "01/05/2026"])
    change = draft_change(admin, [retype("on", "date")])
    repair(ann, change, entries[0], `"2026-01-05"`)
    (rows, losses, second) = each(
      ("", 0, "2026-05-01"),
      (`,"values":[{"from":"01/05/2026","to":"2026-12-31"}]`, 1, "2026-12-31"),
    )
    step = retype("on", "date", `"date_formats":["DD/MM/YYYY"]` + rows)
    expect resend_steps(admin, change, [step]).status() == 200

    for _ in 0..2 {
      trial = ann.get("{change}/trial")
      expect trial.int_at("repairs_needed") == 0 and trial.int_at("losses") == losses
      preview = ann.get("{change}/preview?item={entries[0]}")
      expect preview.text_at("repairs.0.value") == "2026-01-05"
      expect preview.int_at("repairs_revision") == 1
      scenarios.kill()
      scenarios.start([])
    }

    expect publish_latest(admin, change).int_at("losses_accepted") == losses
    expect entries.map(entry => ann.get(entry).text_at("fields.on")) == ["2026-01-05", second]
  })
}

test "a repair of a row's loss outlasts the row, though the value now converts exactly" {
  with_fields(["minutes"], (admin, ann, _) => {
    entries = entries_with(ann, "minutes", ["8", "8", "8"])
    change = draft_change(admin, [retype("minutes", "integer", `"values":[{"from":"8","to":80}]`)])
    repair(ann, change, entries[0], "9")
    repair(ann, change, entries[1], "null")
    expect resend_steps(admin, change, [minutes_to_integer]).status() == 200
    expect outcomes(ann, change, entries, "minutes") == ["9", "loss", "8"]
  })
}

test "a repair beats its step's default, whether that's added, dropped or changed" {
  with_fields(["title", "by", "on", "n"], (admin, ann, _) => {
    entries = entries_with(ann, "title", ["A", "B"])
    change = draft_change(admin, [tighten("by")])
    repair(ann, change, entries[0], `"Ann Lee"`)
    for default in [`"Desk"`, "", `"Staff"`] {
      expect resend_steps(admin, change, [tighten("by", default)]).status() == 200
      expect outcomes(ann, change, entries, "by")
        == [`"Ann Lee"`, if default.is_empty() { "needs_repair" } else { default }]
    }

    expect publish_latest(admin, change).status() == 200
    expect entries.map(entry => ann.get(entry).text_at("fields.by")) == ["Ann Lee", "Staff"]
    expect entries.map(entry => ann.get(entry).int_at("revision")) == [2, 1]
  })
}

test "a value that was given up needs repair while its field is required" {
  with_fields(["title", "by", "on", "n"], (admin, ann, _) => {
    entries = entries_with(ann, "on", ["01/01/1900"])
    change = draft_change(admin, [retype("on", "date")])
    repair(ann, change, entries[0], "null")
    dated = retype("on", "date", `"date_formats":["DD/MM/YYYY"]`)
    expect resend_steps(admin, change, [dated]).status() == 200
    expect outcomes(ann, change, entries, "on") == ["loss"]

    expect resend_steps(admin, change, [tighten("on"), dated]).status() == 200
    expect ann.get("{change}/preview?item={entries[0]}").json_at("findings")
      == `[{"trouble":"needs_repair","step":1,"field":"on","value":"01/01/1900"}]`
    expect refusal(publish_latest(admin, change)) == "409 repairs_needed"
    expect resend_steps(admin, change, [dated]).status() == 200
    expect outcomes(ann, change, entries, "on") == ["loss"]

    publish_steps(admin, [tighten("on")])
    expect resend_steps(admin, change, [dated]).status() == 200
    expect outcomes(ann, change, entries, "on") == ["needs_repair"]
    (saw, day) = (`"01/01/1900"`, `"1987-06-05"`)
    expect refusal(send_repair(ann, change, entries[0], 0, saw, day)) == "409 stale_revision"
    expect send_repair(ann, change, entries[0], 0, saw, day, seen: 1).status() == 200
    expect publish_latest(admin, change).status() == 200
    expect ann.get(entries[0]).json_at("fields.on") == day
  })
}

test "a default doesn't stand in for a repair that's of the wrong kind now" {
  with_fields(["title", "by", "on", "n"], (admin, ann, _) => {
    entry = new_entry(ann, `{"title":"A"}`)
    change = draft_change(admin, [tighten("n")])
    repair(ann, change, entry, `"ten"`)
    expect resend_steps(admin, change, [retype("n", "integer"), tighten("n", "0")]).status() == 200

    preview = ann.get("{change}/preview?item={entry}")
    expect preview.json_at("findings") == `[{"trouble":"needs_repair","step":1,"field":"n"}]`
    expect has_fields(preview, `{"title":"A"}`)
  })
}

test "a repair that races new options is refused or kept" {
  with_fields(["minutes"], (admin, ann, _) => {
    entries = entries_with(ann, "minutes", ["TBC"])
    change = draft_change(admin, [minutes_to_integer])
    zero = retype("minutes", "integer", `"values":[{"from":"TBC","to":0}]`)
    replies = simulate(only: [], () => tasks.map_index(2, n => {
      if n == 0 {
        return admin.put(change, `{"revision":1,"steps":{"article":[` + zero + "]}}")
      }

      send_repair_at(ann, change, entries[0], 0, `"TBC"`, "5", Revisions { change: 1, item: 1 })
    }))

    expect replies[0].status() == 200
    is_saved = replies[1].status() == 200
    expect is_saved or refusal(replies[1]) == "409 stale_revision"
    expect outcomes(ann, change, entries, "minutes") == [if is_saved { "5" } else { "loss 0" }]
  })
}

test "options that would undo a later step's repair are refused until it's withdrawn" {
  with_fields(["minutes"], (admin, ann, _) => {
    entries = entries_with(ann, "minutes", ["TBC"])
    required = tighten("minutes")
    given_up = retype("minutes", "integer", `"values":[{"from":"TBC","to":null}]`)
    change = draft_change(admin, [minutes_to_integer, required])
    expect send_repair(ann, change, entries[0], 1, "", "5").status() == 200
    expect resend_steps(admin, change, [given_up, required]).status() == 200

    // It makes no difference if a step is added at the same time.
    zero = retype("minutes", "integer", `"values":[{"from":"TBC","to":0}]`)
    opening = each("", add_field("note") + ",") + zero
    refused = resend_steps(admin, change, [opening, required])
    expect refusal(refused) == "409 repair_in_use" and refused.text_at("field") == entries[0]
    expect outcomes(ann, change, entries, "minutes") == ["loss 5"]

    expect withdraw_repairs(admin, change, entries[0], 1).status() == 204
    expect resend_steps(admin, change, [opening, required]).status() == 200
    expect outcomes(ann, change, entries, "minutes") == ["loss 0"]
  })
}

test "a default that would undo a later step's repair is refused" {
  with_fields(["title", "by", "on", "n"], (admin, ann, _) => {
    entry = new_entry(ann, `{"title":"A"}`)
    later = split("by", "given", "family") + "," + tighten("family")
    change = draft_change(admin, [tighten("by"), later])
    expect send_repair(ann, change, entry, 2, "null", `"Lee"`).status() == 200

    before = ann.get(change)
    refused = resend_steps(admin, change, [tighten("by", `"Staff Writer"`), later])
    expect refusal(refused) == "409 repair_in_use" and refused.text_at("field") == entry
    expect ann.get(change).body == before.body

    expect resend_steps(admin, change, [tighten("by", `"Staff"`), later]).status() == 200
    preview = ann.get("{change}/preview?item={entry}")
    expect has_fields(preview, `{"title":"A","given":"Staff","family":"Lee"}`)
    expect preview.int_at("findings.size") == 0
  })
}

test "options are checked even if another step's earlier ones no longer fit" {
  with_fields(["title", "by", "on", "n"], (admin, ann, _) => {
    entry = new_entry(ann, `{"n":"TBC"}`)
    dated = retype("on", "date", `"date_formats":["DD/MM/YYYY"]`)
    change = draft_change(admin, [retype("n", "integer"), tighten("n"), dated])
    expect send_repair(ann, change, entry, 1, "null", "5").status() == 200
    publish_steps(admin, [retype("on", "date")])

    zero = retype("n", "integer", `"values":[{"from":"TBC","to":0}]`)
    refused = resend_steps(admin, change, [zero, tighten("n"), retype("on", "date")])
    expect refusal(refused) == "409 repair_in_use"
  })
}

test "new options are refused just if they'd undo a repair, whichever option has been outgrown" {
  with_fields(["title", "by", "on", "n"], (admin, ann, _) => {
    (for_text, for_boolean) = each(
      (tighten("by", `"Staff"`), tighten("by", "true")),
      (retype("by", "date", `"date_formats":["DD/MM/YYYY"]`), retype("by", "date")),
      (retype("by", "text_list", `"separator":","`), retype("by", "text_list")),
      (retype("by", "text", `"values":[{"from":"a","to":"b"}]`), retype("by", "text")),
    )
    entry = new_entry(ann, `{"n":"TBC"}`)
    change = draft_change(admin, [retype("n", "integer"), tighten("n"), for_text])
    expect send_repair(ann, change, entry, 1, "null", "5").status() == 200

    // `by` becomes a boolean, in this change or in one that's published first.
    var others = copy for_boolean
    if each(true, false) {
      publish_steps(admin, [retype("by", "boolean")])
    } else {
      others = retype("by", "boolean") + "," + others
    }

    to = each("0", "null")
    row = retype("n", "integer", `"values":[{"from":"TBC","to":` + to + "}]")
    reply = resend_steps(admin, change, [row, tighten("n", "7"), others])
    if to == "0" {
      expect refusal(reply) == "409 repair_in_use"
    } else {
      expect outcomes(ann, change, [entry], "n") == ["loss 5"]
    }
  })
}

test "a row that a repair depends on can't be dropped along with options that no longer fit" {
  with_fields(["title", "by", "on", "n"], (admin, ann, _) => {
    entry = new_entry(ann, `{"on":"1900-01-01"}`)
    row = `{"from":"1900-01-01","to":null}`
    options = `"date_formats":["DD/MM/YYYY"],"values":[{"from":"TBC","to":null},` + row + "]"
    change = draft_change(admin, [retype("on", "date", options), tighten("on")])
    expect send_repair(ann, change, entry, 1, "null", `"1987-06-05"`).status() == 200
    publish_steps(admin, [retype("on", "date")])

    expect refusal(resend_steps(admin, change, [retype("on", "date"), tighten("on")]))
      == "409 repair_in_use"
    with_row = retype("on", "date", `"values":[` + row + "]")
    expect resend_steps(admin, change, [with_row, tighten("on")]).status() == 200
    expect outcomes(ann, change, [entry], "on") == [`loss "1987-06-05"`]
  })
}

test "a split's separator isn't an option, so a new one may leave a later repair unused" {
  with_fields(["title", "by", "on", "n"], (admin, ann, _) => {
    entry = new_entry(ann, `{"by":"Lee,Ann"}`)
    change = draft_change(admin, [split("by", "given", "family"), require_family])
    expect send_repair(ann, change, entry, 1, "", `"Ray"`).status() == 200

    for (separator, fields, in_use) in [
      (",", `{"given":"Lee","family":"Ann"}`, 0),
      (" ", `{"given":"Lee,Ann","family":"Ray"}`, 1),
    ] {
      step = split("by", "given", "family", separator)
      expect resend_steps(admin, change, [step, require_family]).status() == 200
      preview = ann.get("{change}/preview?item={entry}")
      expect has_fields(preview, fields) and preview.int_at("findings.size") == 0
      expect preview.int_at("repairs.size") == in_use and preview.int_at("repairs_revision") == 1
    }
  })
}
