// Which step and field a repair answers. repair_matching_generated.tests has generated runs.
import server/scenarios
import ./conversion { Conversion }
import ./model { Fields }
import ./sample_steps { minutes_to_integer, rename, retype, split, tighten }
import ./scenes {
  a_few, draft_change, entries_with, new_entry, outcomes, publish_steps, refusal, repair,
  resend_steps, send_repair, with_articles, with_fields,
}

with scenarios

test "a repair leaves another field's equal value alone, even if an equal step meets it" {
  with_articles((admin, ann, _) => {
    entry = new_entry(ann, `{"title":"Tea","minutes":"a few","byline":"a few"}`)
    change = draft_change(admin, [
      minutes_to_integer,
      rename("minutes", "length"),
      rename("byline", "minutes"),
      minutes_to_integer,
    ])
    expect send_repair(ann, change, entry, 0, a_few, "3").int_at("findings.size") == 1
    expect refusal(admin.post("{change}/publish", `{"revision":1}`)) == "409 repairs_needed"

    expect send_repair(ann, change, entry, 3, a_few, "4").status() == 200
    expect admin.post("{change}/publish", `{"revision":1}`).status() == 200
    expect ann.get(entry).json_at("fields") == `{"title":"Tea","length":3,"minutes":4}`
  })
}

test "a repair doesn't follow its step to another field that has an equal value" {
  with_articles((admin, ann, _) => {
    entry = new_entry(ann, `{"title":"Tea","minutes":"a few","byline":"a few"}`)
    change = draft_change(admin, [minutes_to_integer])
    expect send_repair(ann, change, entry, 0, a_few, "3").status() == 200

    // The byline becomes `minutes`, in this change or in one that's published first.
    renames = [rename("minutes", "length"), rename("byline", "minutes")]
    var steps: List<Str> = [minutes_to_integer]
    if each(true, false) { publish_steps(admin, renames) } else { steps = renames + steps }
    expect resend_steps(admin, change, steps).status() == 200

    expect admin.get("{change}/trial").int_at("repairs_needed") == 1
    expect refusal(admin.post("{change}/publish", `{"revision":2}`)) == "409 repairs_needed"
  })
}

test "a repair stays with its step when an equal step for another field comes or goes" {
  with_fields(["title", "by", "on", "n"], (admin, ann, _) => {
    entry = new_entry(ann, `{"title":"A"}`)
    keeping_name = split("by", "given", "by")
    whole = tighten("by", `"Staff"`) + "," + keeping_name
    (first, step, then) = each((keeping_name, 1, whole), (whole, 2, keeping_name))
    change = draft_change(admin, [first, tighten("by")])
    expect send_repair(ann, change, entry, step, "null", `"Lee"`).status() == 200

    expect resend_steps(admin, change, [then, tighten("by", `"Doe"`)]).status() == 200
    expect outcomes(ann, change, [entry], "by") == [`"Lee"`]
  })
}

test "a repair answers only one of two steps that differ in their options" {
  with_fields(["section"], (admin, ann, _) => {
    entries = entries_with(ann, "section", ["a"])
    change = draft_change(admin, [
      retype("section", "text", `"values":[{"from":"x","to":"y"}]`),
      retype("section", "text", `"values":[{"from":"a","to":"b"},{"from":"c","to":"d"}]`),
    ])
    repair(ann, change, entries[0], `"c"`)
    expect outcomes(ann, change, entries, "section") == [`"c"`]
  })
}

// No route saves a repair as older programs did, so the last tests convert an entry directly.
fn convert_with(stored: Repair, steps: [Str], fields_json: Str) -> Conversion {
  shape = json.decode<Shape>(`{"name":{"kind":"text"},"minutes":{"kind":"text"}}`)
  plan = Plan(shape, steps.map(step => json.decode<Step>(step)))
  conversion.convert(plan, :live, json.decode<Fields>(fields_json), [stored])
}

test "a repair with no origin isn't used for a field that has taken its name" {
  stored = Repair {
    step: json.decode<Step>(minutes_to_integer),
    saw: :text("few"),
    value: :integer(3),
  }

  steps = [rename("minutes", "spare"), rename("name", "minutes"), minutes_to_integer]
  converted = convert_with(stored, steps, `{"name":"few"}`)
  expect converted.repairs_used.is_empty() and converted.findings[0].trouble is :needs_repair
}

test "a stored repair is used whether or not an earlier step for another field was counted" {
  stored = Repair {
    step: json.decode<Step>(tighten("name")),
    occurrence: each(0, 1),
    saw: none,
    value: :text("Lee"),
    origin: Origin { added_as: "name", parts: [:second] },
  }

  steps = [tighten("name", `"Staff"`), split("name", "given", "name"), tighten("name")]
  expect convert_with(stored, steps, `{}`).fields
    == json.decode<Fields>(`{"given":"Staff","name":"Lee"}`)
}
