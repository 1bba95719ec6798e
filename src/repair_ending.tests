// Which edits and publications end a repair, and which don't.
import tasks
import server/scenarios
import ./sample_steps {
  loosen, minutes_to_integer, rename, require_family, retype, split_byline, tighten,
}
import ./scenes {
  Revisions, a_few, draft_change, has_fields, new_draft, new_entry, outcomes, publish_accepting,
  publish_latest, publish_steps, refusal, repair, resend_steps, revise_entry, rewrite, send_repair,
  send_repair_at, vague, with_articles, with_fields, withdraw_repairs,
}

with scenarios

test "a repair doesn't overwrite what the author wrote after it" {
  with_articles((admin, ann, _) => {
    draft = new_draft(ann, vague)
    change = draft_change(admin, [minutes_to_integer])
    expect send_repair(ann, change, draft, 0, a_few, "3").status() == 200
    (typed, expected) = each(("a few", 3), ("12", 12))
    edits = `{"revision":1,"model_version":1,"fields":{"title":"Milk","minutes":"` + typed + `"}}`
    expect ann.put(draft, edits).status() == 200

    expect admin.post("{change}/publish", `{"revision":1}`).status() == 200
    expect ann.get(draft).json_at("fields") == `{"title":"Milk","minutes":` + "{expected}}"
  })
}

test "a repair of a name's missing part isn't added to another name" {
  with_articles((admin, ann, _) => {
    entry = new_entry(ann, `{"title":"Tea","byline":"Cher"}`)
    change = draft_change(admin, [split_byline, require_family])
    expect send_repair(admin, change, entry, 1, "", `"Sarkisian"`).status() == 200

    rewrite(ann, entry, `{"title":"Tea","byline":"Madonna"}`)
    expect admin.get("{change}/trial").int_at("repairs_needed") == 1
  })
}

test "a repair that has ended doesn't replace an equal value that's written later" {
  with_articles((admin, ann, _) => {
    item = if each(true, false) { new_entry(ann, vague) } else { new_draft(ann, vague) }
    change = draft_change(admin, [minutes_to_integer])
    expect send_repair(ann, change, item, 0, a_few, "3").status() == 200

    rewrite(ann, item, `{"title":"Tea","minutes":"12"}`)
    rewrite(ann, item, vague)
    expect admin.get("{change}/trial").int_at("repairs_needed") == 1
  })
}

test "a repair that's ended by an edit leaves the preview, and its change shows that" {
  with_fields(["minutes"], (admin, ann, _) => {
    fields = `{"minutes":"TBC"}`
    item = if each(true, false) { new_entry(ann, fields) } else { new_draft(ann, fields) }
    change = draft_change(admin, [minutes_to_integer])
    expect send_repair(ann, change, item, 0, `"TBC"`, "5").status() == 200
    repaired = ann.get(change).int_at("repairs_revision")

    rewrite(ann, item, `{"minutes":"7"}`)
    rewrite(ann, item, fields)
    expect ann.get("{change}/trial").int_at("repairs_needed") == 1
    expect ann.get("{change}/preview?item={item}").int_at("repairs.size") == 0
    expect ann.get(change).int_at("repairs_revision") > repaired
  })
}

test "a repair that races an edit of its field is refused or ended, and never used" {
  with_fields(["byline"], (admin, ann, bob) => {
    entry = new_entry(ann, `{"byline":"Cher"}`)
    change = draft_change(admin, [split_byline, require_family])
    draft = revise_entry(bob, entry)
    rewrite(bob, draft, `{"byline":"Madonna"}`)
    replies = simulate(only: [], () => tasks.map_index(2, n => {
      if n == 0 { return bob.post("{draft}/publish", `{"revision":2}`) }
      send_repair_at(ann, change, entry, 1, "", `"Sarkisian"`, Revisions { change: 1, item: 1 })
    }))

    expect replies[0].status() == 200
    expect replies[1].status() == 200 or refusal(replies[1]) == "409 stale_revision"
    expect ann.get("{change}/preview?item={entry}").json_at("fields") == `{"given":"Madonna"}`
  })
}

test "a publication's repair or row ends other changes' repairs that come from its field" {
  with_fields(["byline"], (admin, ann, bob) => {
    is_by_row = each(true, false)
    entry = new_entry(ann, if is_by_row { `{"byline":"Cher"}` } else { `{}` })
    first = draft_change(admin, [split_byline, require_family])
    repair(ann, first, entry, `"Sarkisian"`)

    other = draft_change(admin, [
      if is_by_row {
        retype("byline", "text", `"values":[{"from":"Cher","to":"Madonna"}]`)
      } else {
        tighten("byline")
      },
    ])
    if not is_by_row { repair(bob, other, entry, `"Madonna"`) }
    expect publish_latest(admin, other).status() == 200
    expect ann.get(first).int_at("repairs_revision") == 2

    expect resend_steps(admin, first, [split_byline, require_family]).status() == 200
    expect ann.get("{first}/trial").int_at("repairs_needed") == 1
    preview = ann.get("{first}/preview?item={entry}")
    expect preview.json_at("fields") == `{"given":"Madonna"}` and preview.json_at("repairs") == "[]"
  })
}

test "a row ends the repairs of just the items and the field that it's used on" {
  with_fields(["minutes", "pages"], (admin, ann, _) => {
    items = [
      new_entry(ann, `{"minutes":"TBC","pages":"TBC"}`),
      new_draft(ann, `{"minutes":"TBC","pages":"TBC"}`),
      new_entry(ann, `{"minutes":"a few","pages":"TBC"}`),
    ]
    first = draft_change(admin, [minutes_to_integer, retype("pages", "integer")])
    for item in items {
      for value in ["5", "6"] { repair(ann, first, item, value) }
    }

    // The row leaves the value as it was, in a field that has another name by then.
    other = draft_change(admin, [
      rename("minutes", "length"),
      retype("length", "text", `"values":[{"from":"TBC","to":"TBC"}]`),
      rename("length", "minutes"),
    ])
    expect publish_latest(admin, other).status() == 200
    expect resend_steps(admin, first, [minutes_to_integer, retype("pages", "integer")]).status()
      == 200
    expect outcomes(ann, first, items, "minutes") == ["needs_repair", "needs_repair", "5"]
    expect outcomes(ann, first, items, "pages") == ["needs_repair 6", "needs_repair 6", "6"]
    expect ann.get(first).int_at("repairs_revision") == 8
  })
}

test "a publication's separator or default ends no repair" {
  with_fields(["byline"], (admin, ann, _) => {
    (fields, steps) = each(
      (`{}`, tighten("byline", `"Staff"`)),
      (
        `{"byline":"Cher,"}`,
        retype("byline", "text_list", `"separator":","`) + "," + retype("byline", "text"),
      ),
    )
    entry = new_entry(ann, fields)
    first = draft_change(admin, [split_byline, require_family])
    repair(ann, first, entry, `"Sarkisian"`)
    expect publish_latest(admin, draft_change(admin, [steps])).status() == 200
    expect ann.get(first).int_at("repairs_revision") == 1
  })
}

test "a repair that races another change's row is refused or ended, and never used" {
  with_fields(["byline"], (admin, ann, _) => {
    entry = new_entry(ann, `{"byline":"Cher"}`)
    first = draft_change(admin, [split_byline, require_family])
    row = retype("byline", "text", `"values":[{"from":"Cher","to":"Madonna"}]`)
    other = draft_change(admin, [row])
    trial = admin.get("{other}/trial")
    replies = simulate(only: [], () => tasks.map_index(2, n => {
      if n == 0 { return publish_accepting(admin, other, trial) }
      send_repair_at(ann, first, entry, 1, "", `"Sarkisian"`, Revisions { change: 1, item: 1 })
    }))

    expect replies[0].status() == 200
    expect replies[1].status() == 200 or refusal(replies[1]) == "409 outdated_change"
    expect resend_steps(admin, first, [split_byline, require_family]).status() == 200
    expect ann.get("{first}/preview?item={entry}").json_at("fields") == `{"given":"Madonna"}`
  })
}

test "a draft's repair doesn't go with it when it's published as an entry" {
  with_fields(["title", "by", "on", "n"], (admin, ann, _) => {
    draft = new_draft(ann, `{"n":"TBC"}`)
    change = draft_change(admin, [retype("n", "integer")])
    repair(ann, change, draft, "5")
    entry = "/entries/article/{ann.post("{draft}/publish", `{"revision":1}`).text_at("id")}"

    preview = ann.get("{change}/preview?item={entry}")
    expect preview.int_at("repairs.size") == 0 and preview.int_at("repairs_revision") == 0
    expect preview.json_at("findings")
      == `[{"trouble":"needs_repair","step":0,"field":"n","value":"TBC"}]`
    expect ann.get(change).int_at("repairs_revision") == 1
    expect refusal(publish_latest(admin, change)) == "409 repairs_needed"
  })
}

test "an outdated change's repairs are out of reach, and come back with its steps" {
  with_fields(["title", "by", "on", "n"], (admin, ann, _) => {
    entry = new_entry(ann, `{"n":"TBC"}`)
    change = draft_change(admin, [retype("n", "integer")])
    repair(ann, change, entry, "5")
    publish_steps(admin, [loosen("title")])

    for reply in [
      ann.get("{change}/trial"),
      ann.get("{change}/preview?item={entry}"),
      send_repair(ann, change, entry, 0, `"TBC"`, "6", seen: 1),
      withdraw_repairs(ann, change, entry, 1),
    ] {
      expect refusal(reply) == "409 outdated_change"
    }

    expect resend_steps(admin, change, [retype("n", "integer")]).status() == 200
    preview = ann.get("{change}/preview?item={entry}")
    expect has_fields(preview, `{"n":5}`) and preview.int_at("repairs_revision") == 1
  })
}
