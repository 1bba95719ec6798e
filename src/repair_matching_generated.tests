// Runs generated repairs, edits and new steps on the server, and checks where each repair lands.
import json
import server/scenarios { TestClient }
import ./sample_steps { rename, retype, split }
import ./scenes {
  draft_change, new_draft, new_entry, outcomes, publish_latest, publish_steps, rewrite, send_repair,
  with_articles,
}

// The two fields, by the names that they start with. Neither ever holds a number.
type Original = minutes | byline

// The change always ends by turning one of the fields into the integer `count`.
type Action =
  | repair
  | aim_at(Original, takes_detour: Bool)
  | reword(Original)
  | retitle
  | swap_names  // in another change, which makes this one outdated
  | resend_steps
  | toggle_rows
  | look_up(Original)  // by a row in another change, which leaves the text as it was

data Desk {
  item: Text,
  change: Text,
  revision: Int = 1,
  steps: List<Text>,
  aimed_at: Original = :minutes,
  is_split: Bool,          // whether the steps split the field, or rename it
  has_rows: Bool = false,  // whether the last step turns either text into 100
  is_swapped: Bool = false,
  is_outdated: Bool = false,
  texts: [Text; 2] = ["a few", "a few"],
  repairs: Map<Original, Int> = Map(),
}

fn Original.other(self) -> Original {
  if self is :minutes { :byline } else { :minutes }
}

fn Desk.name_of(self, field: Original) -> Text {
  if @is_swapped { field.other().name } else { field.name }
}

fn steps_for(name: Str, is_split: Bool, takes_detour: Bool) -> List<Text> {
  if takes_detour {
    return [rename(name, "spare")] + steps_for("spare", is_split, false)
  }

  first = if is_split { split(name, "count", "rest", "|") } else { rename(name, "count") }
  [first, retype("count", "integer")]
}

fn Desk.write(self, author: TestClient, title: Str) {
  var fields = json.object().put("title", title)
  for field in Original.all { fields = fields.put(@name_of(field), @texts[Int(field)]) }
  rewrite(author, @item, fields.finish())
}

fn Desk.send_steps(edit self, admin: TestClient) {
  rows = `"values":[{"from":"a few","to":100},{"from":"a lot","to":100}]`
  @steps[@steps.size - 1] = retype("count", "integer", if @has_rows { rows } else { "" })
  body = `{"revision":` + "{@revision}" + `,"steps":{"article":[` + @steps.join(",") + "]}}"
  expect admin.put(@change, body).status() == 200
  @revision += 1
  @is_outdated = false
}

// What a repair should give `count`, or none if it should have a finding.
fn Desk.count(self) -> Int? { @repairs.get(@aimed_at) }

fn Desk.act(edit self, action: Action, number: Int, admin: TestClient, ann: TestClient) {
  match action {
    :repair => if @count() is none and not @is_outdated {
      saw = json.quote(@texts[Int(@aimed_at)])
      expect send_repair(ann, @change, @item, @steps.size - 1, saw, "{number}").status() == 200
      @repairs[@aimed_at] = number
    }
    :aim_at(field, takes_detour) => {
      @steps = steps_for(@name_of(field), @is_split, takes_detour)
      @aimed_at = field
      @send_steps(admin)
    }
    :reword(field) => {
      @texts[Int(field)] = if @texts[Int(field)] == "a few" { "a lot" } else { "a few" }
      @write(ann, "Tea")
      @repairs.swap_remove(field)
    }
    :retitle => @write(ann, "Tea {number}")
    :swap_names => {
      swap = [rename("minutes", "spare"), rename("byline", "minutes"), rename("spare", "byline")]
      publish_steps(admin, [swap.join(",")])
      @is_swapped = not @is_swapped
      @aimed_at = @aimed_at.other()
      @is_outdated = true
    }
    :resend_steps => @send_steps(admin)
    :toggle_rows => {
      @has_rows = not @has_rows
      @send_steps(admin)
    }
    :look_up(field) => {
      text = json.quote(@texts[Int(field)])
      step = retype(@name_of(field), "text", `"values":[{"from":` + text + `,"to":` + text + "}]")
      expect publish_latest(admin, draft_change(admin, [step])).status() == 200
      @repairs.swap_remove(field)
      @is_outdated = true
    }
  }
}

type Actions = List<Action> where it.size <= 12

fn follow(actions: List<Action>, is_live: Bool, is_split: Bool) {
  with_articles((admin, ann, _) => {
    fields = `{"title":"Tea","minutes":"a few","byline":"a few"}`
    item = if is_live { new_entry(ann, fields) } else { new_draft(ann, fields) }
    steps = steps_for("minutes", is_split, takes_detour: false)
    var desk = Desk { item, change: draft_change(admin, [steps.join(",")]), steps, is_split }
    opening: List<Action> = [:repair]
    for number, action in opening + actions + [:resend_steps] {
      desk.act(action, number, admin, ann)
      if desk.is_outdated { continue }
      preview = ann.get("{desk.change}/preview?item={item}")
      if desk.count() is some(count) {
        expect preview.int_at("findings.size") == 0 and preview.int_at("fields.count") == count
      } else {
        expect preview.int_at("findings.size") == 1
        expect outcomes(ann, desk.change, [item], "count")
          == [if desk.has_rows { "loss 100" } else { "needs_repair" }]
      }
    }
  })
}

test "a repair is used for the value that it was made for, and for no other" (
  actions: Actions,
  is_live: Bool,
  is_split: Bool,
) with scenarios {
  set_time_limit(120s)
  follow(actions, is_live, is_split)
}

test "each of two fields keeps its repair when they swap names" with scenarios {
  follow([:aim_at(:byline, false), :repair, :swap_names], each(true, false), each(true, false))
}
