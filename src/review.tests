import server/scenarios { anonymous }
import ./scenes { draft_change, new_draft, new_entry, with_articles }

with scenarios

const minutes_to_integer = `{"op":"change_type","field":"minutes","to":"integer"}`

test "a trial covers every entry and draft, and changes none" {
  with_articles((admin, ann) => {
    fine = new_entry(ann, `{"title":"Tea","minutes":"5"}`)
    lossy = new_entry(ann, `{"title":"Milk","minutes":"05"}`)
    stuck = new_draft(ann, `{"minutes":"a few"}`)
    change = draft_change(admin, [minutes_to_integer])

    tried = ann.get("{change}/trial")
    expect ["entries_tried", "drafts_tried", "repairs_needed", "losses", "items.size"].map(
      name => tried.int_at(name)
    ) == [2, 1, 1, 1, 2]
    expect ann.get("{change}/trial?only=loss").text_at("items.0.item") == lossy

    repairs = ann.get("{change}/trial?only=needs_repair")
    expect repairs.int_at("items.size") == 1 and repairs.text_at("items.0.item") == stuck
    expect repairs.text_at("items.0.findings.0.value") == "a few"
    expect anonymous().get(fine).json_at("fields.minutes") == `"5"`
    expect anonymous().get("{change}/trial").status() == 401
  })
}

test "a trial's pages list each troubled item once" {
  with_articles((admin, ann) => {
    fields = `{"title":"Tea","minutes":"a few"}`
    troubled = [new_entry(ann, fields), new_draft(ann, fields), new_entry(ann, fields)]
    change = draft_change(admin, [minutes_to_integer])

    var from = ""
    for at, item in troubled.sorted() {
      page = ann.get("{change}/trial?limit=1&from={from}")
      expect page.text_at("items.0.item") == item and page.int_at("repairs_needed") == 3
      if at < 2 { from = page.text_at("next") } else { expect page.json_at("next") == "null" }
    }
  })
}
