// Tests that find every route by themselves, including any that are added later.
import server/access_test { Customer }
import server/request_search
import server/scenarios { anonymous, fill_in_path, served_routes }
import server/two_worlds
import ./sample_steps { minutes_to_integer, remove_field }
import ./scenes { Revisions, a_few, vague }

test "a new server has the empty model" with scenarios {
  scenes.with_server(() => {
    expect anonymous().get("/model").body == `{"model_version":0,"types":{}}`
    expect anonymous().get("/model?model_version=1").status() == 404
  })
}

fn start_server(scene: fn()) { scenes.with_articles((_, _, _) => scene()) }

// An editor with some content, and two open changes: one that needs a repair, and one that doesn't.
fn set_up_editor(name: Str) -> Customer {
  admin = scenes.signed_in("root")
  editor = scenes.new_editor(admin, name)
  entry = scenes.new_entry(editor, `{"title":"Tea","byline":"` + name + `","minutes":"a few"}`)
  draft = scenes.revise_entry(editor, entry)
  _ = editor.put(
    draft,
    `{"revision":1,"model_version":1,"fields":{"title":"Draft by ` + name + `"}}`,
  )

  change = scenes.draft_change(admin, [minutes_to_integer])
  _ = scenes.send_repair_at(editor, change, entry, 0, a_few, "3", Revisions { change: 1, item: 1 })
  _ = editor.get("{change}/preview?item={entry}")
  _ = editor.get("{change}/values?type=article&step=0")
  other = scenes.draft_change(admin, [remove_field("byline")])
  _ = admin.put(
    other,
    `{"revision":1,"steps":{"article":[{"op":"rename","field":"title","to":"headline"}]}}`,
  )

  // This ends its sender's sessions, so a spare editor sends it.
  passwords = `{"old_password":"` + name + `2 passphrase","password":"known only to me"}`
  _ = scenes.new_editor(admin, "{name}2").post("/password", passwords)

  Customer {
    people: [editor],
    staff: [admin],
    refused: [
      (editor, "POST /changes"),
      (editor, "PUT DELETE /changes/:id"),
      (editor, "POST /changes/:id/publish"),
      (editor, "POST DELETE /members/*"),
    ],
  }
}

// The team shares everything, so this looks at what a stranger sees and what an editor may do.
test "each route keeps out strangers, and the administrator's keep out editors" with scenarios {
  set_time_limit(5m)
  access_test.run(start_server, set_up_editor, [
    :shared("/*"),
    :shared_reply("GET /model"),  // What's published is public.
    :shared_reply("GET /entries/:content_type"),
    :shared_reply("GET /entries/:content_type/:id"),
  ])
}

// This sends thousands of generated requests, and fails if one breaks a rule in rules.stet, causes
// a panic or gets a 500.
test "no sequence of requests breaks a rule" (seed: request_search.Seed) with scenarios {
  set_time_limit(5m)
  request_search.run(start_server, seed, set_up_editor)
}

test "a stranger can't tell that there's a draft, a change or a repair" with scenarios {
  set_time_limit(5m)
  secret = each("draft", "revision", "change", "repair")
  two_worlds.run(start_server, worlds => {
    (admin, ann) = (scenes.signed_in("root"), scenes.signed_in("ann"))
    entry = scenes.new_entry(ann, vague)
    change = scenes.draft_change(admin, [minutes_to_integer])
    (path, body) = match secret {
      "draft" =>
        ("/drafts", `{"content_type":"article","model_version":1,"fields":{"title":"Scoop"}}`)
      "revision" => ("{entry}/drafts", "")
      "change" => ("/changes", `{"steps":{"event":[{"op":"add","field":"day","kind":"date"}]}}`)
      else => (
        "{change}/repairs",
        scenes.repair_body(entry, 0, a_few, "3", Revisions { change: 1, item: 1 }),
      )
    }

    _ = worlds.secretly(owner: admin, outsiders: [anonymous()], () => admin.post(path, body))
    worlds.also_get([
      entry,
      "{entry}?model_version=2",
      "/entries/article",
      "/entries/event",
      "{change}/trial",
    ])
  })
}

// A proof can't tell whether the fingerprint that a route passes on really came from its request.
test "no route publishes a loss without its trial's fingerprint" with scenarios {
  scenes.with_fields(["name", "fax"], (admin, ann, _) => {
    fields = `{"name":"Ann","fax":"555"}`
    entry = scenes.new_entry(ann, fields)
    change = scenes.draft_change(admin, [remove_field("fax")])
    trial = admin.get("{change}/trial")
    bodies: List<Text> = ["", `{}`, `{"revision":1}`, `{"revision":1,"accept_losses":"all"}`]
    for (method, pattern) in served_routes() {
      if pattern == "/logout" { continue }
      for path in fill_in_path(pattern, [change.trim_prefix("/changes/")]) {
        for query in ["", "?revision=1"] {
          for body in bodies { _ = admin.call(method, "{path}{query}", body) }
        }
      }

      expect (pattern, ann.get(entry).json_at("fields")) == (pattern, fields)
    }

    expect scenes.publish_accepting(admin, change, trial).status() == 200
    expect ann.get(entry).json_at("fields") == `{"name":"Ann"}`
  })
}
