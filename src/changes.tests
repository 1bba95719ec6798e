import json
import tasks
import server/scenarios { TestClient, anonymous, kill, start }
import ./sample_steps { add_title, minutes_to_integer, tighten }
import ./scenes {
  Revisions, draft_change, new_draft, new_editor, new_entry, publish_steps, refusal, resend_steps,
  rewrite, send_repair, send_repair_at, signed_in, with_fields, with_server, withdraw_repairs,
}

with scenarios

test "a drafted change shows the new model, and leaves the published one alone" {
  with_server(() => {
    admin = signed_in("root")
    change = draft_change(admin, [add_title, tighten("title")])
    ann = new_editor(admin, "ann")
    expect ann.get(change).json_at("types")
      == `{"article":{"title":{"kind":"text","required":true}}}`
    expect ann.get("/changes").int_at("changes.size") == 1
    expect anonymous().get("/model").int_at("model_version") == 0

    expect ann.delete(change).status() == 403
    expect abandon_at(admin, change, 1, 0).status() == 204
    expect ann.get(change).status() == 404
  })
}

test "a step that doesn't fit is named" {
  with_server(() => {
    admin = signed_in("root")
    reply = admin.post("/changes", `{"steps":{"article":[` + "{add_title},{add_title}]}}")
    expect refusal(reply) == "422 name_taken" and reply.text_at("field") == "steps.article[1]"
    expect admin.post("/changes", `{"steps":{"article":[]}}`).status() == 400
    expect admin.post("/changes", `{"steps":{"a/b":[` + "{add_title}]}}").status() == 400
    expect admin.get("/changes").int_at("changes.size") == 0
  })
}

test "steps are replaced only by someone who has seen the latest ones" {
  with_server(() => {
    admin = signed_in("root")
    change = draft_change(admin, [add_title])
    body = `{"revision":1,"steps":{"event":[{"op":"add","field":"day","kind":"date"}]}}`
    expect admin.put(change, body).int_at("revision") == 2
    expect refusal(admin.put(change, body)) == "409 stale_revision"
    expect admin.get(change).text_at("types.event.day.kind") == "date"
  })
}

test "there are at most 200 types, and 100 open changes" {
  with_server(() => {
    admin = signed_in("root")
    types = List.filled_by(201, n => "{json.quote("t{n}")}:[{add_title}]")
    expect refusal(admin.post("/changes", `{"steps":{` + types.join(",") + "}}"))
      == "422 too_many_types"
    most = `{"steps":{` + types[..200].join(",") + "}}"
    expect admin.post("/changes", most).status() == 201

    for _ in 1..100 { _ = draft_change(admin, [add_title]) }
    expect refusal(admin.post("/changes", most)) == "409 too_many_changes"
  })
}

fn abandon_at(
  sender: TestClient,
  change: Str,
  revision: Int,
  repairs_revision: Int,
) -> scenarios.Reply {
  sender.delete("{change}?revision={revision}&repairs_revision={repairs_revision}")
}

test "a change is abandoned only by someone who has seen that it has repairs" {
  with_fields(["minutes"], (admin, ann, _) => {
    entry = new_entry(ann, `{"minutes":"TBC"}`)
    change = draft_change(admin, [minutes_to_integer])
    untouched = admin.get(change)
    expect send_repair(ann, change, entry, 0, `"TBC"`, "5").status() == 200

    for query in ["?revision=1", "?repairs_revision=1", ""] {
      expect admin.delete("{change}{query}").status() == 400
    }

    expect untouched.int_at("revision") == 1 and untouched.int_at("repairs_revision") == 0
    expect refusal(abandon_at(admin, change, 1, 0)) == "409 stale_revision"
    expect ann.get("{change}/preview?item={entry}").int_at("fields.minutes") == 5

    seen = admin.get(change).int_at("repairs_revision")
    expect seen > 0 and admin.get(change).int_at("revision") == 1
    kill()
    start([])
    expect admin.get(change).int_at("repairs_revision") == seen
    expect admin.get("/changes").int_at("changes.0.repairs_revision") == seen

    for named in [0, seen] { expect abandon_at(ann, change, 1, named).status() == 403 }
    expect refusal(abandon_at(admin, change, 1, seen + 1)) == "409 stale_revision"
    expect abandon_at(admin, change, 1, seen).status() == 204
    expect abandon_at(admin, change, 1, seen).status() == 404
  })
}

test "an outdated change is abandoned only by someone who has seen its latest steps" {
  with_fields(["minutes"], (admin, _, _) => {
    change = draft_change(admin, [minutes_to_integer])
    steps = `{"revision":1,"steps":{"article":[` + minutes_to_integer + "]}}"
    expect admin.put(change, steps).int_at("revision") == 2
    publish_steps(admin, [add_title])
    expect admin.get(change).json_at("is_outdated") == "true"

    expect refusal(abandon_at(admin, change, 1, 0)) == "409 stale_revision"
    expect abandon_at(admin, change, 2, 0).status() == 204
  })
}

test "of a repair and an abandonment that hasn't seen it, one is refused" {
  with_fields(["minutes"], (admin, ann, _) => {
    entry = new_entry(ann, `{"minutes":"TBC"}`)
    change = draft_change(admin, [minutes_to_integer])
    replies = simulate(only: [], () => tasks.map_index(2, n => {
      if n == 0 { return abandon_at(admin, change, 1, 0) }
      send_repair_at(ann, change, entry, 0, `"TBC"`, "5", Revisions { change: 1, item: 1 })
    }))

    statuses = replies.map(reply => reply.status()) + [ann.get(change).status()]
    expect statuses == [204, 404, 404] or statuses == [409, 200, 200]
  })
}

type Which = first | second

// There are two changes, and two items: an entry and a draft.
type Action =
  | repair(change: Which, item: Which)
  | withdraw_repairs(change: Which, item: Which)
  | rewrite(item: Which, is_vague: Bool)
  | resend_steps(change: Which)
  | crash

type Actions = List<Action> where it.size <= 10

// A change's `repairs_revision`, and then that of each item in it.
fn repairs_revisions(reader: TestClient, change: Str, items: [Text]) -> (Int, List<Int>) {
  of_items =
    items.map(item => reader.get("{change}/preview?item={item}").int_at("repairs_revision"))
  (reader.get(change).int_at("repairs_revision"), of_items)
}

test "a change's repairs_revision rises just when one of its items' does" (actions: Actions) {
  set_time_limit(120s)
  with_fields(["title", "minutes"], (admin, ann, _) => {
    items = [new_entry(ann, `{"minutes":"TBC"}`), new_draft(ann, `{"minutes":"TBC"}`)]
    changes = List.filled_by(2, _ => draft_change(admin, [minutes_to_integer]))
    for number, action in actions {
      before = changes.map(change => repairs_revisions(ann, change, items))
      match action {
        :repair(change, item) => {
          _ = send_repair(ann, changes[Int(change)], items[Int(item)], 0, `"TBC"`, "5")
        }
        :withdraw_repairs(change, item) => {
          seen = before[Int(change)].1[Int(item)]
          expect withdraw_repairs(ann, changes[Int(change)], items[Int(item)], seen).status() == 204
        }
        :rewrite(item, is_vague) => {
          minutes = if is_vague { "TBC" } else { "7" }
          fields = json.object().put("title", "{number}").put("minutes", minutes)
          rewrite(ann, items[Int(item)], fields.finish())
        }
        :resend_steps(which) => {
          expect resend_steps(admin, changes[Int(which)], [minutes_to_integer]).status() == 200
        }
        :crash => {
          kill()
          start([])
        }
      }

      for at, change in changes {
        (was, items_were) = before[at]
        (now, items_are) = repairs_revisions(ann, change, items)
        expect if items_are == items_were { now == was } else { now > was }
        expect ann.get("/changes").int_at("changes.{at}.repairs_revision") == now
      }
    }

    // A draft's repairs go on counting when it's gone, so that no number comes twice.
    last = ann.get(changes[0]).int_at("repairs_revision")
    draft = items[1]
    expect ann.delete("{draft}?revision={ann.get(draft).int_at("revision")}").status() == 204
    expect ann.get(changes[0]).int_at("repairs_revision") == last
  })
}
