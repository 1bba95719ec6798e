import tasks
import server/scenarios { Reply, TestClient, anonymous }
import ./sample_steps {
  add_field, minutes_to_integer, rename, require_family, retype, split_byline, tighten,
}
import ./scenes {
  Revisions, a_few, draft_change, entries_with, new_draft, new_entry, outcomes, publish_accepting,
  publish_latest, refusal, repair, resend_steps, revise_entry, rewrite, send_repair, send_repair_at,
  vague, with_articles, with_fields, withdraw_repairs,
}

with scenarios

test "a repair shows in the preview, and goes live only with its change" {
  with_articles((admin, ann, _) => {
    entry = new_entry(ann, vague)
    change = draft_change(admin, [minutes_to_integer, rename("minutes", "length")])
    expect refusal(send_repair(ann, change, entry, 0, a_few, `"3"`)) == "422 bad_repair"
    expect send_repair(ann, change, entry, 0, a_few, "3").int_at("findings.size") == 0
    expect ann.get("{change}/preview?item={entry}").int_at("fields.length") == 3
    expect anonymous().get(entry).json_at("fields") == vague

    expect admin.post("{change}/publish", `{"revision":1}`).int_at("losses_accepted") == 0
    expect anonymous().get(entry).json_at("fields") == `{"title":"Tea","length":3}`
  })
}

test "a repair fills a new required field, and an older draft doesn't replace it unseen" {
  with_articles((admin, ann, _) => {
    entry = new_entry(ann, `{"title":"Tea"}`)
    draft = revise_entry(ann, entry)
    change = draft_change(admin, [add_field("day", "date"), tighten("day")])
    expect refusal(send_repair(admin, change, entry, 1, "", "null")) == "422 bad_repair"
    expect send_repair(admin, change, entry, 1, "", `"2027-03-01"`).status() == 200
    expect admin.post("{change}/publish", `{"revision":1}`).status() == 200
    expect anonymous().get(entry).text_at("fields.day") == "2027-03-01"

    expect ann.get(draft).json_at("missing") == `["day"]`
    edits = `{"revision":1,"model_version":2,"fields":{"title":"Tea","day":"2027-04-01"}}`
    expect ann.put(draft, edits).status() == 200
    expect refusal(ann.post("{draft}/publish", `{"revision":2}`)) == "409 entry_changed"
  })
}

test "a repair doesn't overwrite what the author wrote after it" {
  with_articles((admin, ann, _) => {
    draft = new_draft(ann, vague)
    change = draft_change(admin, [minutes_to_integer])
    expect send_repair(ann, change, draft, 0, a_few, "3").status() == 200
    (typed, expected) = each(("a few", 3), ("12", 12))
    edits = `{"revision":1,"model_version":1,"fields":{"title":"Milk","minutes":"` + typed + `"}}`
    expect ann.put(draft, edits).status() == 200

    expect admin.post("{change}/publish", `{"revision":1}`).status() == 200
    expect ann.get(draft).json_at("fields") == `{"title":"Milk","minutes":` + "{expected}}"
  })
}

test "others can't repair a draft, but an administrator can have its value set aside" {
  with_articles((admin, ann, bob) => {
    draft = new_draft(ann, vague)
    change = draft_change(admin, [minutes_to_integer])
    expect refusal(send_repair(bob, change, draft, 0, a_few, each("3", "null"))) == "403 not_author"
    expect refusal(send_repair(admin, change, draft, 0, a_few, "3")) == "403 not_author"
    expect send_repair(admin, change, draft, 0, a_few, "null").text_at("findings.0.trouble")
      == "loss"
    expect refusal(withdraw_repairs(bob, change, draft, 1)) == "403 not_author"

    expect refusal(admin.post("{change}/publish", `{"revision":1}`)) == "409 losses_not_accepted"
    expect publish_accepting(admin, change, admin.get("{change}/trial")).status() == 200
    expect ann.get(draft).text_at("set_aside.0.value") == "a few"
  })
}

test "of two repairs of one value, the second is refused, and the first can be withdrawn" {
  with_articles((admin, ann, _) => {
    entry = new_entry(ann, vague)
    change = draft_change(admin, [minutes_to_integer])
    editors = [ann, admin]
    named = Revisions { change: 1, item: 1 }
    replies = simulate(only: [], () => tasks.map_index(2, n => {
      send_repair_at(editors[n], change, entry, 0, a_few, "{n}", named)
    }))

    first = if replies[0].status() == 200 { 0 } else { 1 }
    expect refusal(replies[1 - first]) == "409 stale_revision"
    expect ann.get("{change}/preview?item={entry}").int_at("fields.minutes") == first
    expect withdraw_repairs(ann, change, entry, 1).status() == 204
    expect send_repair_at(ann, change, entry, 0, a_few, "9", named).int_at("fields.minutes") == 9
  })
}

test "a repair leaves another field's equal value alone, even if an equal step meets it" {
  with_articles((admin, ann, _) => {
    entry = new_entry(ann, `{"title":"Tea","minutes":"a few","byline":"a few"}`)
    change = draft_change(admin, [
      minutes_to_integer,
      rename("minutes", "length"),
      rename("byline", "minutes"),
      minutes_to_integer,
    ])
    expect send_repair(ann, change, entry, 0, a_few, "3").int_at("findings.size") == 1
    expect refusal(admin.post("{change}/publish", `{"revision":1}`)) == "409 repairs_needed"

    expect send_repair(ann, change, entry, 3, a_few, "4").status() == 200
    expect admin.post("{change}/publish", `{"revision":1}`).status() == 200
    expect ann.get(entry).json_at("fields") == `{"title":"Tea","length":3,"minutes":4}`
  })
}

test "repairs are withdrawn only by someone who has seen the latest ones" {
  with_articles((admin, ann, _) => {
    entry = new_entry(ann, vague)
    change = draft_change(admin, [minutes_to_integer])
    named = Revisions { change: 1, item: 1 }
    seen = send_repair_at(ann, change, entry, 0, a_few, "3", named).int_at("repairs_revision")
    expect withdraw_repairs(admin, change, entry, seen).status() == 204
    expect send_repair_at(admin, change, entry, 0, a_few, "4", named).status() == 200

    expect refusal(withdraw_repairs(ann, change, entry, seen)) == "409 stale_revision"
    expect ann.delete("{change}/repairs?item={entry}").status() == 400
    latest = ann.get("{change}/preview?item={entry}")
    expect latest.int_at("fields.minutes") == 4
    expect withdraw_repairs(ann, change, entry, latest.int_at("repairs_revision")).status() == 204
  })
}

test "a repair takes another's place only if its editor has seen that one" {
  with_articles((admin, ann, _) => {
    entry = new_entry(ann, vague)
    change = draft_change(admin, [minutes_to_integer, tighten("minutes")])

    // Ann gives the value up, or fills the gap that it leaves.
    (step, saw, value) = each((0, a_few, "null"), (1, "", "5"))
    unaware = Revisions { change: 1, item: 1 }
    hers = send_repair_at(ann, change, entry, step, saw, value, unaware)
    expect refusal(send_repair_at(admin, change, entry, 0, a_few, "3", unaware))
      == "409 stale_revision"
    expect ann.get("{change}/preview?item={entry}").body == hers.body

    knowing = Revisions { ..unaware, repairs: 1 }
    expect send_repair_at(admin, change, entry, 0, a_few, "3", knowing).int_at("fields.minutes")
      == 3
  })
}

test "two editors repair different values of an entry at once, and both repairs stay" {
  with_articles((admin, ann, _) => {
    entry = new_entry(ann, `{"title":"Tea","minutes":"a few","byline":"a few"}`)
    change = draft_change(admin, [minutes_to_integer, retype("byline", "integer")])
    editors = [ann, admin]
    replies = simulate(only: [], () => tasks.map_index(2, n => {
      send_repair_at(editors[n], change, entry, n, a_few, "{n}", Revisions { change: 1, item: 1 })
    }))

    expect replies.all(reply => reply.status() == 200)
    repaired = ann.get("{change}/preview?item={entry}")
    expect repaired.int_at("fields.minutes") == 0 and repaired.int_at("fields.byline") == 1
  })
}

test "a repair doesn't follow its step to another field that has an equal value" {
  with_articles((admin, ann, _) => {
    entry = new_entry(ann, `{"title":"Tea","minutes":"a few","byline":"a few"}`)
    change = draft_change(admin, [minutes_to_integer])
    expect send_repair(ann, change, entry, 0, a_few, "3").status() == 200

    // The byline becomes `minutes`, in this change or in one that's published first.
    renames = [rename("minutes", "length"), rename("byline", "minutes")]
    var steps: List<Str> = [minutes_to_integer]
    if each(true, false) { scenes.publish_steps(admin, renames) } else { steps = renames + steps }
    expect resend_steps(admin, change, steps).status() == 200

    expect admin.get("{change}/trial").int_at("repairs_needed") == 1
    expect refusal(admin.post("{change}/publish", `{"revision":2}`)) == "409 repairs_needed"
  })
}

test "a repair of a name's missing part isn't added to another name" {
  with_articles((admin, ann, _) => {
    entry = new_entry(ann, `{"title":"Tea","byline":"Cher"}`)
    change = draft_change(admin, [split_byline, require_family])
    expect send_repair(admin, change, entry, 1, "", `"Sarkisian"`).status() == 200

    rewrite(ann, entry, `{"title":"Tea","byline":"Madonna"}`)
    expect admin.get("{change}/trial").int_at("repairs_needed") == 1
  })
}

test "a repair that has lapsed doesn't replace an equal value that's written later" {
  with_articles((admin, ann, _) => {
    item = if each(true, false) { new_entry(ann, vague) } else { new_draft(ann, vague) }
    change = draft_change(admin, [minutes_to_integer])
    expect send_repair(ann, change, item, 0, a_few, "3").status() == 200

    rewrite(ann, item, `{"title":"Tea","minutes":"12"}`)
    rewrite(ann, item, vague)
    expect admin.get("{change}/trial").int_at("repairs_needed") == 1
  })
}

test "a repair is refused if its entry has changed since its editor read it" {
  with_fields(["byline"], (admin, ann, bob) => {
    entry = new_entry(ann, `{"byline":"Cher"}`)
    change = draft_change(admin, [split_byline, require_family])
    (trial, preview) = (ann.get("{change}/trial"), ann.get("{change}/preview?item={entry}"))
    rewrite(bob, entry, `{"byline":"Madonna"}`)

    unnamed = `{"revision":1,"step":1,"value":"Sarkisian","item":"` + entry + `"}`
    expect ann.post("{change}/repairs", unnamed).status() == 400
    expect trial.int_at("items.0.item_revision") == 1 and preview.int_at("item_revision") == 1
    late =
      send_repair_at(ann, change, entry, 1, "", `"Sarkisian"`, Revisions { change: 1, item: 1 })
    expect refusal(late) == "409 stale_revision"

    again = ann.get("{change}/trial")
    expect again.int_at("repairs_needed") == 1 and again.int_at("items.0.item_revision") == 2
    informed =
      send_repair_at(ann, change, entry, 1, "", `"Ciccone"`, Revisions { change: 1, item: 2 })
    expect informed.status() == 200
    expect admin.post("{change}/publish", `{"revision":1}`).status() == 200
    expect ann.get(entry).json_at("fields") == `{"given":"Madonna","family":"Ciccone"}`
  })
}

test "giving a value up names the draft's revision too, and a saved repair outlasts other edits" {
  with_fields(["title", "minutes"], (admin, ann, bob) => {
    draft = new_draft(ann, `{"title":"A","minutes":"TBC"}`)
    change = draft_change(admin, [minutes_to_integer])
    rewrite(ann, draft, `{"title":"B","minutes":"TBC"}`)
    stale = Revisions { change: 1, item: each(1, 3) }
    expect refusal(send_repair_at(admin, change, draft, 0, `"TBC"`, "null", stale))
      == "409 stale_revision"
    for seen in 1..=2 {
      named = Revisions { change: 1, item: seen }
      expect refusal(send_repair_at(bob, change, draft, 0, `"TBC"`, "null", named))
        == "403 not_author"
    }

    expect ann.get("{change}/trial").int_at("items.0.item_revision") == 2
    latest = Revisions { change: 1, item: 2 }
    expect send_repair_at(ann, change, draft, 0, `"TBC"`, "5", latest).int_at("item_revision") == 2
    rewrite(ann, draft, `{"title":"C","minutes":"TBC"}`)
    preview = ann.get("{change}/preview?item={draft}")
    expect preview.json_at("fields") == `{"title":"C","minutes":5}`
    expect preview.int_at("findings.size") == 0 and preview.int_at("item_revision") == 3
  })
}

test "a repair that races an edit of its field is refused or ended, and never used" {
  with_fields(["byline"], (admin, ann, bob) => {
    entry = new_entry(ann, `{"byline":"Cher"}`)
    change = draft_change(admin, [split_byline, require_family])
    draft = revise_entry(bob, entry)
    rewrite(bob, draft, `{"byline":"Madonna"}`)
    replies = simulate(only: [], () => tasks.map_index(2, n => {
      if n == 0 { return bob.post("{draft}/publish", `{"revision":2}`) }
      send_repair_at(ann, change, entry, 1, "", `"Sarkisian"`, Revisions { change: 1, item: 1 })
    }))

    expect replies[0].status() == 200
    expect replies[1].status() == 200 or refusal(replies[1]) == "409 stale_revision"
    expect ann.get("{change}/preview?item={entry}").json_at("fields") == `{"given":"Madonna"}`
  })
}

test "a repair that's ended by an edit leaves the preview, and its change shows that" {
  with_fields(["minutes"], (admin, ann, _) => {
    fields = `{"minutes":"TBC"}`
    item = if each(true, false) { new_entry(ann, fields) } else { new_draft(ann, fields) }
    change = draft_change(admin, [minutes_to_integer])
    expect send_repair(ann, change, item, 0, `"TBC"`, "5").status() == 200
    repaired = ann.get(change).int_at("repairs_revision")

    rewrite(ann, item, `{"minutes":"7"}`)
    rewrite(ann, item, fields)
    expect ann.get("{change}/trial").int_at("repairs_needed") == 1
    expect ann.get("{change}/preview?item={item}").int_at("repairs.size") == 0
    expect ann.get(change).int_at("repairs_revision") > repaired
  })
}

test "a repair beats the options that its step is given later" {
  with_fields(["on"], (admin, ann, _) => {
    entries = entries_with(ann, "on", ["01/05/2026", "01/05/2026"])
    change = draft_change(admin, [retype("on", "date")])
    repair(ann, change, entries[0], `"2026-01-05"`)
    (rows, losses, second) = each(
      ("", 0, "2026-05-01"),
      (`,"values":[{"from":"01/05/2026","to":"2026-12-31"}]`, 1, "2026-12-31"),
    )
    step = retype("on", "date", `"date_formats":["DD/MM/YYYY"]` + rows)
    expect resend_steps(admin, change, [step]).status() == 200

    for _ in 0..2 {
      trial = ann.get("{change}/trial")
      expect trial.int_at("repairs_needed") == 0 and trial.int_at("losses") == losses
      preview = ann.get("{change}/preview?item={entries[0]}")
      expect preview.text_at("repairs.0.value") == "2026-01-05"
      expect preview.int_at("repairs_revision") == 1
      scenarios.kill()
      scenarios.start([])
    }

    expect publish_latest(admin, change).int_at("losses_accepted") == losses
    expect entries.map(entry => ann.get(entry).text_at("fields.on")) == ["2026-01-05", second]
  })
}

test "a repair of a row's loss outlasts the row, though the value now converts exactly" {
  with_fields(["minutes"], (admin, ann, _) => {
    entries = entries_with(ann, "minutes", ["8", "8", "8"])
    change = draft_change(admin, [retype("minutes", "integer", `"values":[{"from":"8","to":80}]`)])
    repair(ann, change, entries[0], "9")
    repair(ann, change, entries[1], "null")
    expect resend_steps(admin, change, [minutes_to_integer]).status() == 200
    expect outcomes(ann, change, entries, "minutes") == ["9", "loss", "8"]
  })
}

test "a repair answers only one of two steps that differ in their options" {
  with_fields(["section"], (admin, ann, _) => {
    entries = entries_with(ann, "section", ["a"])
    change = draft_change(admin, [
      retype("section", "text", `"values":[{"from":"x","to":"y"}]`),
      retype("section", "text", `"values":[{"from":"a","to":"b"},{"from":"c","to":"d"}]`),
    ])
    repair(ann, change, entries[0], `"c"`)
    expect outcomes(ann, change, entries, "section") == [`"c"`]
  })
}

test "options that would undo a later step's repair are refused until it's withdrawn" {
  with_fields(["minutes"], (admin, ann, _) => {
    entries = entries_with(ann, "minutes", ["TBC"])
    required = tighten("minutes")
    given_up = retype("minutes", "integer", `"values":[{"from":"TBC","to":null}]`)
    change = draft_change(admin, [minutes_to_integer, required])
    expect send_repair(ann, change, entries[0], 1, "", "5").status() == 200
    expect resend_steps(admin, change, [given_up, required]).status() == 200

    // It makes no difference if a step is added at the same time.
    zero = retype("minutes", "integer", `"values":[{"from":"TBC","to":0}]`)
    opening = each("", add_field("note") + ",") + zero
    refused = resend_steps(admin, change, [opening, required])
    expect refusal(refused) == "409 repair_in_use" and refused.text_at("field") == entries[0]
    expect outcomes(ann, change, entries, "minutes") == ["loss 5"]

    expect withdraw_repairs(admin, change, entries[0], 1).status() == 204
    expect resend_steps(admin, change, [opening, required]).status() == 200
    expect outcomes(ann, change, entries, "minutes") == ["loss 0"]
  })
}

test "a repair that races new options is refused or kept" {
  with_fields(["minutes"], (admin, ann, _) => {
    entries = entries_with(ann, "minutes", ["TBC"])
    change = draft_change(admin, [minutes_to_integer])
    zero = retype("minutes", "integer", `"values":[{"from":"TBC","to":0}]`)
    replies = simulate(only: [], () => tasks.map_index(2, n => {
      if n == 0 {
        return admin.put(change, `{"revision":1,"steps":{"article":[` + zero + "]}}")
      }

      send_repair_at(ann, change, entries[0], 0, `"TBC"`, "5", Revisions { change: 1, item: 1 })
    }))

    expect replies[0].status() == 200
    is_saved = replies[1].status() == 200
    expect is_saved or refusal(replies[1]) == "409 stale_revision"
    expect outcomes(ann, change, entries, "minutes") == [if is_saved { "5" } else { "loss 0" }]
  })
}

test "a publication's repair or row ends other changes' repairs that come from its field" {
  with_fields(["byline"], (admin, ann, bob) => {
    is_by_row = each(true, false)
    entry = new_entry(ann, if is_by_row { `{"byline":"Cher"}` } else { `{}` })
    first = draft_change(admin, [split_byline, require_family])
    repair(ann, first, entry, `"Sarkisian"`)

    other = draft_change(admin, [
      if is_by_row {
        retype("byline", "text", `"values":[{"from":"Cher","to":"Madonna"}]`)
      } else {
        tighten("byline")
      },
    ])
    if not is_by_row { repair(bob, other, entry, `"Madonna"`) }
    expect publish_latest(admin, other).status() == 200
    expect ann.get(first).int_at("repairs_revision") == 2

    expect resend_steps(admin, first, [split_byline, require_family]).status() == 200
    expect ann.get("{first}/trial").int_at("repairs_needed") == 1
    preview = ann.get("{first}/preview?item={entry}")
    expect preview.json_at("fields") == `{"given":"Madonna"}` and preview.json_at("repairs") == "[]"
  })
}

test "a row ends the repairs of just the items and the field that it's used on" {
  with_fields(["minutes", "pages"], (admin, ann, _) => {
    items = [
      new_entry(ann, `{"minutes":"TBC","pages":"TBC"}`),
      new_draft(ann, `{"minutes":"TBC","pages":"TBC"}`),
      new_entry(ann, `{"minutes":"a few","pages":"TBC"}`),
    ]
    first = draft_change(admin, [minutes_to_integer, retype("pages", "integer")])
    for item in items {
      for value in ["5", "6"] { repair(ann, first, item, value) }
    }

    // The row leaves the value as it was, in a field that has another name by then.
    other = draft_change(admin, [
      rename("minutes", "length"),
      retype("length", "text", `"values":[{"from":"TBC","to":"TBC"}]`),
      rename("length", "minutes"),
    ])
    expect publish_latest(admin, other).status() == 200
    expect resend_steps(admin, first, [minutes_to_integer, retype("pages", "integer")]).status()
      == 200
    expect outcomes(ann, first, items, "minutes") == ["needs_repair", "needs_repair", "5"]
    expect outcomes(ann, first, items, "pages") == ["needs_repair 6", "needs_repair 6", "6"]
    expect ann.get(first).int_at("repairs_revision") == 8
  })
}

test "a publication's separator or default ends no repair" {
  with_fields(["byline"], (admin, ann, _) => {
    (fields, steps) = each(
      (`{}`, tighten("byline", `"Staff"`)),
      (
        `{"byline":"Cher,"}`,
        retype("byline", "text_list", `"separator":","`) + "," + retype("byline", "text"),
      ),
    )
    entry = new_entry(ann, fields)
    first = draft_change(admin, [split_byline, require_family])
    repair(ann, first, entry, `"Sarkisian"`)
    expect publish_latest(admin, draft_change(admin, [steps])).status() == 200
    expect ann.get(first).int_at("repairs_revision") == 1
  })
}

test "a repair that races another change's row is refused or ended, and never used" {
  with_fields(["byline"], (admin, ann, _) => {
    entry = new_entry(ann, `{"byline":"Cher"}`)
    first = draft_change(admin, [split_byline, require_family])
    row = retype("byline", "text", `"values":[{"from":"Cher","to":"Madonna"}]`)
    other = draft_change(admin, [row])
    trial = admin.get("{other}/trial")
    replies = simulate(only: [], () => tasks.map_index(2, n => {
      if n == 0 { return publish_accepting(admin, other, trial) }
      send_repair_at(ann, first, entry, 1, "", `"Sarkisian"`, Revisions { change: 1, item: 1 })
    }))

    expect replies[0].status() == 200
    expect replies[1].status() == 200 or refusal(replies[1]) == "409 outdated_change"
    expect resend_steps(admin, first, [split_byline, require_family]).status() == 200
    expect ann.get("{first}/preview?item={entry}").json_at("fields") == `{"given":"Madonna"}`
  })
}
