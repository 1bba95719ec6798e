// Takes each option of a change of type through a trial, a publication and an older app's reads.
import json
import server/scenarios { TestClient, anonymous }
import ./sample_steps { retype, tighten }
import ./scenes {
  draft_change, entries_with, outcomes, publish_latest, refusal, repair, resend_steps, with_fields,
}

with scenarios

// What an app that knows only version 1 reads in that field of each entry.
fn read_by_older_app(entries: [Text], field: Str) -> List<Text> {
  entries.map(entry => anonymous().get("{entry}?model_version=1").text_at("fields.{field}"))
}

fn propose(admin: TestClient, step: Str) -> scenarios.Reply {
  admin.post("/changes", `{"steps":{"article":[` + step + "]}}")
}

test "dates are read in any of the formats, and written back in the first" {
  with_fields(["on"], (admin, ann, _) => {
    entries = entries_with(ann, "on", [
      "1 May 2026", "01 may 2026 ", "May 1, 2026", "2026-05-01", "31 April 2026", "1 Sep 2026",
    ])
    change =
      draft_change(admin, [retype("on", "date", `"date_formats":["D MMMM YYYY","MMMM D, YYYY"]`)])
    lossy = `loss "2026-05-01"`
    expect outcomes(ann, change, entries, "on")
      == [`"2026-05-01"`, lossy, lossy, lossy, "needs_repair", "needs_repair"]

    repair(ann, change, entries[4], `"2026-04-30"`)
    repair(ann, change, entries[5], `"2026-09-01"`)
    expect publish_latest(admin, change).int_at("losses_accepted") == 3
    may = "1 May 2026"
    expect read_by_older_app(entries, "on")
      == [may, may, may, may, "30 April 2026", "1 September 2026"]
    expect entries.map(entry => ann.get(entry).int_at("revision")) == [1, 1, 1, 1, 2, 2]
  })
}

test "date formats have to be known ones, on a step from text to date" {
  with_fields(["on"], (admin, _, _) => {
    formats = `"date_formats":["DD/MM/YYYY"]`
    expect refusal(propose(admin, retype("on", "integer", formats))) == "422 bad_option"
    twice = retype("on", "date") + "," + retype("on", "date", formats)
    expect refusal(propose(admin, twice)) == "422 bad_option"
    for bad in [`"date_formats":["D.M.YY"]`, `"date_formats":["iso"]`, `"date_formats":[]`] {
      expect propose(admin, retype("on", "date", bad)).status() == 400
    }
  })
}

test "a text is cut into a list, which an older app gets joined if it would be cut the same" {
  with_fields(["tags"], (admin, ann, _) => {
    entries = entries_with(ann, "tags", ["news, tech", "arts", "a,b ,,a", " , "])
    change = draft_change(admin, [retype("tags", "text_list", `"separator":", "`)])
    expect outcomes(ann, change, entries, "tags")
      == [`["news","tech"]`, `["arts"]`, `loss ["a","b","a"]`, "needs_repair"]

    repair(ann, change, entries[3], "null")
    expect publish_latest(admin, change).int_at("losses_accepted") == 2
    expect read_by_older_app(entries[..3], "tags") == ["news, tech", "arts", "a, b, a"]
    expect anonymous().get("{entries[3]}?model_version=1").json_at("fields") == `{}`

    place = scenes.new_entry(ann, `{"tags":["Paris, Texas"]}`)
    expect refusal(anonymous().get("{place}?model_version=1")) == "409 entry_not_reversible"
    page = anonymous().get("/entries/article?model_version=1")
    expect page.int_at("entries.size") == 4 and place.ends_with(page.text_at("unavailable.0"))
  })
}

test "a separator with whitespace at both ends is matched whole" {
  with_fields(["by"], (admin, ann, _) => {
    texts = ["Sandra Holland and Bob Ray", "Alexander", "Ann  and Bob"]
    entries = entries_with(ann, "by", texts)
    change = draft_change(admin, [retype("by", "text_list", `"separator":" and "`)])
    expect outcomes(ann, change, entries, "by")
      == [`["Sandra Holland","Bob Ray"]`, `["Alexander"]`, `loss ["Ann","Bob"]`]

    expect publish_latest(admin, change).int_at("losses_accepted") == 1
    expect read_by_older_app(entries, "by") == [texts[0], texts[1], "Ann and Bob"]
  })
}

test "only whitespace at both ends keeps a separator from being trimmed" {
  with_fields(["by"], (admin, ann, _) => {
    (separator, text, expected) = each(
      (" & ", "AT&T & Bell", `["AT&T","Bell"]`),
      (", ", "a,b", `loss ["a","b"]`),
      (" ,", "a,b", `loss ["a","b"]`),
      ("and", "Sandra", `["S","ra"]`),
    )
    entries = entries_with(ann, "by", [text])
    step = retype("by", "text_list", `"separator":` + json.quote(separator))
    expect outcomes(ann, draft_change(admin, [step]), entries, "by") == [expected]
  })
}

test "a separator may be all whitespace" {
  with_fields(["tags"], (admin, ann, _) => {
    entries = entries_with(ann, "tags", ["a b"])
    change = draft_change(admin, [retype("tags", "text_list", `"separator":" "`)])
    expect outcomes(ann, change, entries, "tags") == [`["a","b"]`]
  })
}

test "a separator has 1 to 64 bytes, on a step from text to a list" {
  with_fields(["tags"], (admin, _, _) => {
    comma = `"separator":","`
    expect refusal(propose(admin, retype("tags", "integer", comma))) == "422 bad_option"
    twice = retype("tags", "integer") + "," + retype("tags", "text_list", comma)
    expect refusal(propose(admin, twice)) == "422 bad_option"
    for (size, status) in [(0, 400), (64, 201), (65, 400)] {
      option = `"separator":` + json.quote("-".repeat(size))
      expect propose(admin, retype("tags", "text_list", option)).status() == status
    }
  })
}

test "only a row or a repair settles a date that's read in two ways" {
  with_fields(["on"], (admin, ann, _) => {
    entries =
      entries_with(ann, "on", ["25/12/2026", "05/05/2026", "12/25/2026", "01/05/2026", "2/3/2026"])
    formats = `"date_formats":["DD/MM/YYYY","MM/DD/YYYY"]`
    change = draft_change(admin, [retype("on", "date", formats)])
    expect outcomes(ann, change, entries, "on")
      == [`"2026-12-25"`, `"2026-05-05"`, `loss "2026-12-25"`, "needs_repair", "needs_repair"]

    with_row = formats + `,"values":[{"from":"01/05/2026","to":"2026-05-01"}]`
    expect resend_steps(admin, change, [retype("on", "date", with_row)]).status() == 200
    repair(ann, change, entries[4], `"2026-02-03"`)
    expect outcomes(ann, change, entries[3..], "on") == [`loss "2026-05-01"`, `"2026-02-03"`]
    expect publish_latest(admin, change).status() == 200
    expect read_by_older_app(entries[3..], "on") == ["01/05/2026", "03/02/2026"]
  })
}

test "a row is always a loss, and its result isn't converted further" {
  with_fields(["section"], (admin, ann, _) => {
    entries = entries_with(ann, "section", ["Tech", "tech", "TECH"])
    rows = `"values":[{"from":"Tech","to":"tech"},{"from":"tech","to":"technology"}]`
    change = draft_change(admin, [retype("section", "text", rows)])
    expect outcomes(ann, change, entries, "section")
      == [`loss "tech"`, `loss "technology"`, `"TECH"`]

    expect refusal(admin.post("{change}/publish", `{"revision":1}`)) == "409 losses_not_accepted"
    expect publish_latest(admin, change).int_at("losses_accepted") == 2
    expect read_by_older_app(entries, "section") == ["tech", "technology", "TECH"]
    expect entries.all(entry => ann.get(entry).int_at("revision") == 1)
  })
}

test "a row gives a value up, except where a live entry needs one" {
  with_fields(["minutes"], (admin, ann, _) => {
    is_required = each(true, false)
    if is_required { scenes.publish_steps(admin, [tighten("minutes")]) }

    items = entries_with(ann, "minutes", ["0"]) + [scenes.new_draft(ann, `{"minutes":"0"}`)]
    step = retype("minutes", "integer", `"values":[{"from":"0","to":null}]`)
    change = draft_change(admin, [step])
    scenarios.kill()
    scenarios.start([])

    expect ann.get(change).json_at("steps.article.0") == step
    expect outcomes(ann, change, items, "minutes")
      == [if is_required { "needs_repair" } else { "loss" }, "loss"]
  })
}

test "each row has a `from` of its own and a `to`, of the right kinds" {
  with_fields(["minutes"], (admin, _, _) => {
    for (rows, expected) in [
      (`[{"from":"x","to":5},{"from":"y","to":5},{"from":"x","to":5}]`, "422 repeated_row"),
      (`[{"from":"x","to":"5"}]`, "422 bad_row"),
      (`[{"from":5,"to":5}]`, "422 bad_row"),
      (`[{"from":"","to":5}]`, "422 bad_row"),
    ] {
      expect refusal(propose(admin, retype("minutes", "integer", `"values":` + rows))) == expected
    }

    for rows in [`[]`, `[{"from":"x"}]`, `[{"to":5}]`, `[{"from":null,"to":5}]`] {
      expect propose(admin, retype("minutes", "integer", `"values":` + rows)).status() == 400
    }
  })
}
