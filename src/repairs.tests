// Sending, replacing and withdrawing repairs: who may, and which revisions they have to name.
import tasks
import server/scenarios { anonymous }
import ./sample_steps {
  add_field, minutes_to_integer, remove_field, rename, require_family, retype, split_byline,
  tighten,
}
import ./scenes {
  Revisions, a_few, draft_change, has_fields, new_draft, new_entry, outcomes, publish_accepting,
  publish_latest, refusal, repair, resend_steps, revise_entry, rewrite, send_repair, send_repair_at,
  vague, with_articles, with_fields, withdraw_repairs,
}

with scenarios

test "a repair shows in the preview, and goes live only with its change" {
  with_articles((admin, ann, _) => {
    entry = new_entry(ann, vague)
    change = draft_change(admin, [minutes_to_integer, rename("minutes", "length")])
    expect refusal(send_repair(ann, change, entry, 0, a_few, `"3"`)) == "422 bad_repair"
    expect send_repair(ann, change, entry, 0, a_few, "3").int_at("findings.size") == 0
    expect ann.get("{change}/preview?item={entry}").int_at("fields.length") == 3
    expect anonymous().get(entry).json_at("fields") == vague

    expect admin.post("{change}/publish", `{"revision":1}`).int_at("losses_accepted") == 0
    expect anonymous().get(entry).json_at("fields") == `{"title":"Tea","length":3}`
  })
}

test "a repair fills a new required field, and an older draft doesn't replace it unseen" {
  with_articles((admin, ann, _) => {
    entry = new_entry(ann, `{"title":"Tea"}`)
    draft = revise_entry(ann, entry)
    change = draft_change(admin, [add_field("day", "date"), tighten("day")])
    expect refusal(send_repair(admin, change, entry, 1, "", "null")) == "422 bad_repair"
    expect send_repair(admin, change, entry, 1, "", `"2027-03-01"`).status() == 200
    expect admin.post("{change}/publish", `{"revision":1}`).status() == 200
    expect anonymous().get(entry).text_at("fields.day") == "2027-03-01"

    expect ann.get(draft).json_at("missing") == `["day"]`
    edits = `{"revision":1,"model_version":2,"fields":{"title":"Tea","day":"2027-04-01"}}`
    expect ann.put(draft, edits).status() == 200
    expect refusal(ann.post("{draft}/publish", `{"revision":2}`)) == "409 entry_changed"
  })
}

test "a repair can answer a loss from a change of type, but not one from a removal" {
  with_fields(["title", "by", "on", "n"], (admin, ann, _) => {
    entry = new_entry(ann, `{"by":"Ann","n":"07"}`)
    change = draft_change(admin, [remove_field("by"), retype("n", "integer")])
    for value in [`"Bob"`, "null"] {
      expect refusal(send_repair(ann, change, entry, 0, `"Ann"`, value)) == "422 bad_repair"
    }

    expect send_repair(ann, change, entry, 1, `"07"`, "7").status() == 200
    preview = ann.get("{change}/preview?item={entry}")
    expect has_fields(preview, `{"n":7}`)
    expect preview.json_at("findings") == `[{"trouble":"loss","step":0,"field":"by","value":"Ann"}]`
  })
}

test "others can't repair a draft, but an administrator can have its value set aside" {
  with_articles((admin, ann, bob) => {
    draft = new_draft(ann, vague)
    change = draft_change(admin, [minutes_to_integer])
    expect refusal(send_repair(bob, change, draft, 0, a_few, each("3", "null"))) == "403 not_author"
    expect refusal(send_repair(admin, change, draft, 0, a_few, "3")) == "403 not_author"
    expect send_repair(admin, change, draft, 0, a_few, "null").text_at("findings.0.trouble")
      == "loss"
    expect refusal(withdraw_repairs(bob, change, draft, 1)) == "403 not_author"

    expect refusal(admin.post("{change}/publish", `{"revision":1}`)) == "409 losses_not_accepted"
    expect publish_accepting(admin, change, admin.get("{change}/trial")).status() == 200
    expect ann.get(draft).text_at("set_aside.0.value") == "a few"
  })
}

test "a repair is refused if its entry has changed since its editor read it" {
  with_fields(["byline"], (admin, ann, bob) => {
    entry = new_entry(ann, `{"byline":"Cher"}`)
    change = draft_change(admin, [split_byline, require_family])
    (trial, preview) = (ann.get("{change}/trial"), ann.get("{change}/preview?item={entry}"))
    rewrite(bob, entry, `{"byline":"Madonna"}`)

    unnamed = `{"revision":1,"step":1,"value":"Sarkisian","item":"` + entry + `"}`
    expect ann.post("{change}/repairs", unnamed).status() == 400
    expect trial.int_at("items.0.item_revision") == 1 and preview.int_at("item_revision") == 1
    late =
      send_repair_at(ann, change, entry, 1, "", `"Sarkisian"`, Revisions { change: 1, item: 1 })
    expect refusal(late) == "409 stale_revision"

    again = ann.get("{change}/trial")
    expect again.int_at("repairs_needed") == 1 and again.int_at("items.0.item_revision") == 2
    informed =
      send_repair_at(ann, change, entry, 1, "", `"Ciccone"`, Revisions { change: 1, item: 2 })
    expect informed.status() == 200
    expect admin.post("{change}/publish", `{"revision":1}`).status() == 200
    expect ann.get(entry).json_at("fields") == `{"given":"Madonna","family":"Ciccone"}`
  })
}

test "giving a value up names the draft's revision too, and a saved repair outlasts other edits" {
  with_fields(["title", "minutes"], (admin, ann, bob) => {
    draft = new_draft(ann, `{"title":"A","minutes":"TBC"}`)
    change = draft_change(admin, [minutes_to_integer])
    rewrite(ann, draft, `{"title":"B","minutes":"TBC"}`)
    stale = Revisions { change: 1, item: each(1, 3) }
    expect refusal(send_repair_at(admin, change, draft, 0, `"TBC"`, "null", stale))
      == "409 stale_revision"
    for seen in 1..=2 {
      named = Revisions { change: 1, item: seen }
      expect refusal(send_repair_at(bob, change, draft, 0, `"TBC"`, "null", named))
        == "403 not_author"
    }

    expect ann.get("{change}/trial").int_at("items.0.item_revision") == 2
    latest = Revisions { change: 1, item: 2 }
    expect send_repair_at(ann, change, draft, 0, `"TBC"`, "5", latest).int_at("item_revision") == 2
    rewrite(ann, draft, `{"title":"C","minutes":"TBC"}`)
    preview = ann.get("{change}/preview?item={draft}")
    expect preview.json_at("fields") == `{"title":"C","minutes":5}`
    expect preview.int_at("findings.size") == 0 and preview.int_at("item_revision") == 3
  })
}

test "two editors repair different values of an entry at once, and both repairs stay" {
  with_articles((admin, ann, _) => {
    entry = new_entry(ann, `{"title":"Tea","minutes":"a few","byline":"a few"}`)
    change = draft_change(admin, [minutes_to_integer, retype("byline", "integer")])
    editors = [ann, admin]
    replies = simulate(only: [], () => tasks.map_index(2, n => {
      send_repair_at(editors[n], change, entry, n, a_few, "{n}", Revisions { change: 1, item: 1 })
    }))

    expect replies.all(reply => reply.status() == 200)
    repaired = ann.get("{change}/preview?item={entry}")
    expect repaired.int_at("fields.minutes") == 0 and repaired.int_at("fields.byline") == 1
  })
}

test "a repair whose step is out of the change outlasts the repair of another field" {
  with_fields(["title", "by", "on", "n"], (admin, ann, bob) => {
    (fields, is_live) = (`{"on":"01/05/2026","n":"x"}`, each(true, false))
    item = if is_live { new_entry(ann, fields) } else { new_draft(ann, fields) }
    change = draft_change(admin, [retype("on", "date"), retype("n", "integer")])
    repair(ann, change, item, `"2026-01-05"`)
    expect resend_steps(admin, change, [retype("n", "integer")]).status() == 200
    if is_live { repair(bob, change, item, "1") } else { repair(admin, change, item, "null") }
    scenarios.kill()
    scenarios.start([])

    dated = retype("on", "date", `"date_formats":["DD/MM/YYYY"]`)
    expect resend_steps(admin, change, [dated, retype("n", "integer")]).status() == 200
    expected = if is_live { `{"on":"2026-01-05","n":1}` } else { `{"on":"2026-01-05"}` }
    preview = ann.get("{change}/preview?item={item}")
    expect has_fields(preview, expected)
    expect preview.json_at("findings")
      == if is_live { "[]" } else { `[{"trouble":"loss","step":1,"field":"n","value":"x"}]` }

    expect publish_latest(admin, change).status() == 200
    expect has_fields(ann.get(item), expected)
  })
}

test "of two repairs of one value, the second is refused, and the first can be withdrawn" {
  with_articles((admin, ann, _) => {
    entry = new_entry(ann, vague)
    change = draft_change(admin, [minutes_to_integer])
    editors = [ann, admin]
    named = Revisions { change: 1, item: 1 }
    replies = simulate(only: [], () => tasks.map_index(2, n => {
      send_repair_at(editors[n], change, entry, 0, a_few, "{n}", named)
    }))

    first = if replies[0].status() == 200 { 0 } else { 1 }
    expect refusal(replies[1 - first]) == "409 stale_revision"
    expect ann.get("{change}/preview?item={entry}").int_at("fields.minutes") == first
    expect withdraw_repairs(ann, change, entry, 1).status() == 204
    expect send_repair_at(ann, change, entry, 0, a_few, "9", named).int_at("fields.minutes") == 9
  })
}

test "a repair takes another's place only if its editor has seen that one" {
  with_articles((admin, ann, _) => {
    entry = new_entry(ann, vague)
    change = draft_change(admin, [minutes_to_integer, tighten("minutes")])

    // Ann gives the value up, or fills the gap that it leaves.
    (step, saw, value) = each((0, a_few, "null"), (1, "", "5"))
    unaware = Revisions { change: 1, item: 1 }
    hers = send_repair_at(ann, change, entry, step, saw, value, unaware)
    expect refusal(send_repair_at(admin, change, entry, 0, a_few, "3", unaware))
      == "409 stale_revision"
    expect ann.get("{change}/preview?item={entry}").body == hers.body

    knowing = Revisions { ..unaware, repairs: 1 }
    expect send_repair_at(admin, change, entry, 0, a_few, "3", knowing).int_at("fields.minutes")
      == 3
  })
}

test "a repair that another leaves unused is kept, and comes back when that one is replaced" {
  with_fields(["title", "by", "on", "n"], (admin, ann, _) => {
    draft = new_draft(ann, `{"n":"07"}`)
    change = draft_change(admin, [retype("n", "integer"), retype("n", "boolean")])
    expect send_repair(ann, change, draft, 1, "7", "true").status() == 200
    expect refusal(send_repair(admin, change, draft, 0, `"07"`, "null")) == "409 stale_revision"
    expect send_repair(admin, change, draft, 0, `"07"`, "null", seen: 1).status() == 200
    expect outcomes(ann, change, [draft], "n") == ["loss"]

    expect send_repair(ann, change, draft, 0, `"07"`, "7", seen: 2).status() == 200
    expect outcomes(ann, change, [draft], "n") == ["true"]
  })
}

test "a mistyped repair is replaced by sending it again with the latest repairs_revision" {
  with_fields(["title", "by", "on", "n"], (admin, ann, bob) => {
    entry = new_entry(ann, `{"on":"soon","n":"about 1970"}`)
    change = draft_change(admin, [retype("on", "date"), retype("n", "integer")])
    repair(bob, change, entry, `"2026-03-01"`)
    repair(ann, change, entry, "1790")

    saw = `"about 1970"`
    stale: List<Int?> = [none, 1]
    for seen in stale {
      expect refusal(send_repair(ann, change, entry, 1, saw, "1970", seen)) == "409 stale_revision"
    }

    expect refusal(send_repair(ann, change, entry, 1, saw, `"x"`, seen: 2)) == "422 bad_repair"
    expect send_repair(ann, change, entry, 1, saw, "1970", seen: 2).status() == 200
    preview = ann.get("{change}/preview?item={entry}")
    expect has_fields(preview, `{"on":"2026-03-01","n":1970}`)
    expect preview.int_at("repairs.size") == 2 and preview.int_at("repairs_revision") == 3

    for (step, other) in [(1, `"about 1971"`), (0, saw), (-1, saw), (2, saw)] {
      expect refusal(send_repair(ann, change, entry, step, other, "1970", seen: 3))
        == "409 no_such_finding"
    }
  })
}

test "of two editors who replace a repair at once, one is refused" {
  with_fields(["title", "by", "on", "n"], (admin, ann, bob) => {
    entry = new_entry(ann, `{"n":"TBC"}`)
    change = draft_change(admin, [retype("n", "integer")])
    repair(admin, change, entry, "9")
    editors = [ann, bob]
    named = Revisions { change: 1, item: 1, repairs: 1 }
    replies = simulate(only: [], () => tasks.map_index(2, n => {
      send_repair_at(editors[n], change, entry, 0, `"TBC"`, "{n}", named)
    }))

    first = if replies[0].status() == 200 { 0 } else { 1 }
    expect refusal(replies[1 - first]) == "409 stale_revision"
    expect outcomes(ann, change, [entry], "n") == ["{first}"]
  })
}

test "only its author replaces a repair that gave a draft a value" {
  with_fields(["title", "by", "on", "n"], (admin, ann, bob) => {
    (draft, saw) = (new_draft(ann, `{"n":"about 1970"}`), `"about 1970"`)
    change = draft_change(admin, [retype("on", "date"), retype("n", "integer")])
    repair(ann, change, draft, "1790")

    // The 403 comes before any revision is looked at.
    late = Revisions { change: 1, item: 0 }
    for other in [admin, bob] {
      expect refusal(send_repair(other, change, draft, 1, saw, "null", seen: 1)) == "403 not_author"
      expect refusal(send_repair_at(other, change, draft, 1, saw, "null", late)) == "403 not_author"
    }

    expect send_repair(ann, change, draft, 1, saw, "1970", seen: 1).int_at("fields.n") == 1970
  })
}

test "a repair can't be replaced while its step meets another value" {
  with_fields(["title", "by", "on", "n"], (admin, ann, _) => {
    entry = new_entry(ann, `{"n":"TBC"}`)
    change = draft_change(admin, [retype("n", "integer")])
    repair(ann, change, entry, "5")
    seven = retype("n", "text", `"values":[{"from":"TBC","to":"7"}]`)
    expect resend_steps(admin, change, [seven, retype("n", "integer")]).status() == 200
    expect refusal(send_repair(ann, change, entry, 1, `"TBC"`, "6", seen: 1))
      == "409 no_such_finding"
  })
}

test "repairs are withdrawn only by someone who has seen the latest ones" {
  with_articles((admin, ann, _) => {
    entry = new_entry(ann, vague)
    change = draft_change(admin, [minutes_to_integer])
    named = Revisions { change: 1, item: 1 }
    seen = send_repair_at(ann, change, entry, 0, a_few, "3", named).int_at("repairs_revision")
    expect withdraw_repairs(admin, change, entry, seen).status() == 204
    expect send_repair_at(admin, change, entry, 0, a_few, "4", named).status() == 200

    expect refusal(withdraw_repairs(ann, change, entry, seen)) == "409 stale_revision"
    expect ann.delete("{change}/repairs?item={entry}").status() == 400
    latest = ann.get("{change}/preview?item={entry}")
    expect latest.int_at("fields.minutes") == 4
    expect withdraw_repairs(ann, change, entry, latest.int_at("repairs_revision")).status() == 204
  })
}
