// Runs generated edits and model changes on the server and on a plain model, and compares the two.
import json
import server/scenarios { TestClient, anonymous, kill, start }
import ./model { Fields }
import ./sample_steps { add_field, remove_field, rename, retype }
import ./scenes {
  draft_change, new_entry, publish_latest, publish_steps, refusal, revise_entry, with_articles,
}

type Editor = ann | bob

// An editor who is `behind` sends the revision before their draft's latest.
type Action =
  | revise(Editor)
  | save(Editor, is_behind: Bool)
  | publish(Editor, has_seen_entry: Bool)
  | swap_names
  | retype
  | add_field
  | replace_minutes
  | crash

// Where one version of the model keeps the title and the byline, and whether minutes is a number.
// `minutes_since` is the edition at which its minutes took the place of an earlier field.
data Layout {
  title: Text = "title",
  byline: Text = "byline",
  has_number: Bool = false,
  minutes_since: Int = 0,
}

// Each save writes a new number, in every field.
fn Layout.fields(self, edition: Int) -> Fields {
  minutes = if @has_number { "{edition}" } else { json.quote("{edition}") }
  json.decode<Fields>(
    `{"`
      + @title
      + `":"T`
      + "{edition}"
      + `","`
      + @byline
      + `":"B`
      + "{edition}"
      + `","minutes":`
      + "{minutes}}"
  )
}

data PlainDraft {
  path: Text,
  edition: Int,
  revision: Int = 1,
  base_revision: Int,
  has_set_aside: Bool = false,
}

// One entry, and at most one draft of it for each editor.
data Newsroom {
  entry: Text,
  edition: Int = 0,
  revision: Int = 1,
  drafts: Map<Editor, PlainDraft> = Map(),
  layouts: List<Layout> = [Layout {}],
}

fn Newsroom.layout(self) -> Layout { @layouts[@layouts.size - 1] }

// Minutes are lost when their field is removed, and a version never sees a later field's.
fn Newsroom.shown(self, layout: Layout, edition: Int) -> Fields {
  since = @layout().minutes_since
  has_minutes = layout.minutes_since == since and edition >= since
  layout.fields(edition).filter((name, _) => name != "minutes" or has_minutes)
}

fn Newsroom.change_model(edit self, admin: TestClient, steps: [Str], take layout: Layout) {
  publish_steps(admin, steps)
  for who in @drafts.keys() {
    edition = @drafts[who].edition
    if @shown(layout, edition) != @shown(@layout(), edition) { @drafts[who].revision += 1 }
  }

  @layouts.push(layout)
}

fn Newsroom.act(edit self, action: Action, edition: Int, admin: TestClient, editors: [TestClient]) {
  layout = @layout()
  match action {
    :revise(who) => {
      path = revise_entry(editors[Int(who)], @entry)
      @drafts[who] = PlainDraft { path, edition: @edition, base_revision: @revision }
    }
    :save(who, is_behind) => if edit @drafts.get(who) is some(draft) {
      body = json.object()
        .put("revision", draft.revision - if is_behind { 1 } else { 0 })
        .put("model_version", @layouts.size)
        .put("fields", layout.fields(edition))
        .put("clear_set_aside", true)
      reply = editors[Int(who)].put(draft.path, body.finish())
      if is_behind {
        expect refusal(reply) == "409 stale_revision"
      } else {
        expect reply.status() == 200
        draft.edition = edition
        draft.has_set_aside = false
        draft.revision += 1
      }
    }
    :publish(who, has_seen_entry) => if copy @drafts.get(who) is some(draft) {
      var body = json.object().put("revision", draft.revision)
      if has_seen_entry { body = body.put("replaces_revision", @revision) }
      reply = editors[Int(who)].post("{draft.path}/publish", body.finish())
      if draft.has_set_aside {
        expect refusal(reply) == "409 values_set_aside"
      } else if has_seen_entry or draft.base_revision == @revision {
        expect reply.status() == 200
        @edition = draft.edition
        @revision += 1
        @drafts.swap_remove(who)
      } else {
        expect refusal(reply) == "409 entry_changed"
      }
    }
    :swap_names => {
      steps = [rename("title", "spare"), rename("byline", "title"), rename("spare", "byline")]
      @change_model(admin, [steps.join(",")], Layout {
        ..layout,
        title: layout.byline,
        byline: layout.title,
      })
    }
    :retype => {
      kind = if layout.has_number { "text" } else { "integer" }
      step = retype("minutes", kind)
      @change_model(admin, [step], Layout { ..layout, has_number: not layout.has_number })
    }
    :add_field => {
      @change_model(admin, [add_field("f{edition}", "date")], layout)
    }
    :replace_minutes => {
      change = draft_change(admin, [remove_field("minutes"), add_field("minutes")])
      expect publish_latest(admin, change).status() == 200
      for _, edit draft in @drafts {
        if draft.edition < layout.minutes_since { continue }
        draft.revision += 1
        draft.has_set_aside = true
      }

      @layouts.push(Layout { ..layout, has_number: false, minutes_since: edition })
    }
    :crash => {
      kill()
      start([])
    }
  }
}

fn expect_item(client: TestClient, path: Str, revision: Int, fields: Fields) {
  reply = client.get(path)
  expect reply.int_at("revision") == revision
  expect json.decode<Fields>(reply.json_at("fields")) == fields
}

type Actions = List<Action> where it.size <= 16

test "every version of the entry, and each draft, holds what was last accepted" (actions: Actions)
    with scenarios {
  set_time_limit(120s)
  with_articles((admin, ann, bob) => {
    editors = [ann, bob]
    var room = Newsroom { entry: new_entry(ann, json.encode(Layout {}.fields(0))) }
    opening: List<Action> = [:revise(:ann), :revise(:bob)]
    for at, action in opening + actions {
      room.act(action, at + 1, admin, editors)
      for earlier, layout in room.layouts {
        path = "{room.entry}?model_version={earlier + 1}"
        expect_item(anonymous(), path, room.revision, room.shown(layout, room.edition))
      }

      for _, draft in room.drafts {
        expect_item(admin, draft.path, draft.revision, room.shown(room.layout(), draft.edition))
      }
    }
  })
}
