// Takes each option of a change of type through a trial, a publication and an older app's reads.
import server/scenarios { TestClient, anonymous }
import ./scenes {
  draft_change, entries_with, outcomes, publish_latest, refusal, repair, resend_steps, retype,
  with_fields,
}

with scenarios

// What an app that knows only version 1 reads in that field of each entry.
fn read_by_older_app(entries: [Text], field: Str) -> List<Text> {
  entries.map(entry => anonymous().get("{entry}?model_version=1").text_at("fields.{field}"))
}

fn propose(admin: TestClient, step: Str) -> scenarios.Reply {
  admin.post("/changes", `{"steps":{"article":[` + step + "]}}")
}

test "dates are read in any of the formats, and written back in the first" {
  with_fields(["on"], (admin, ann, _) => {
    entries = entries_with(ann, "on", [
      "1 May 2026", "01 may 2026 ", "May 1, 2026", "2026-05-01", "31 April 2026", "1 Sep 2026",
    ])
    change =
      draft_change(admin, [retype("on", "date", `"date_formats":["D MMMM YYYY","MMMM D, YYYY"]`)])
    lossy = `loss "2026-05-01"`
    expect outcomes(ann, change, entries, "on")
      == [`"2026-05-01"`, lossy, lossy, lossy, "needs_repair", "needs_repair"]

    repair(ann, change, entries[4], `"2026-04-30"`)
    repair(ann, change, entries[5], `"2026-09-01"`)
    expect publish_latest(admin, change).int_at("losses_accepted") == 3
    may = "1 May 2026"
    expect read_by_older_app(entries, "on")
      == [may, may, may, may, "30 April 2026", "1 September 2026"]
    expect entries.map(entry => ann.get(entry).int_at("revision")) == [1, 1, 1, 1, 2, 2]
  })
}

test "date formats have to be known ones, on a step from text to date" {
  with_fields(["on"], (admin, _, _) => {
    formats = `"date_formats":["DD/MM/YYYY"]`
    expect refusal(propose(admin, retype("on", "integer", formats))) == "422 bad_option"
    twice = retype("on", "date") + "," + retype("on", "date", formats)
    expect refusal(propose(admin, twice)) == "422 bad_option"
    for bad in [`"date_formats":["D.M.YY"]`, `"date_formats":["iso"]`, `"date_formats":[]`] {
      expect propose(admin, retype("on", "date", bad)).status() == 400
    }
  })
}
