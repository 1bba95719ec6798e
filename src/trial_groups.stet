// The route with which the team sees which values a step still has trouble with.
import error
import json { Json }
import sha256
import server/http { Request, SignedIn }
import server/verbs { Verbs }
import ./conversion { Finding, Trouble }
import ./migration { Migration }
import ./model { Value }
import ./paging { PageSize, max_page_bytes }
import ./state { State, database }
import ./trial { Item }

pub fn add_routes(edit router: http.Router<Text>) {
  router.with(http.Options { time_limit: 120s }, group => {
    group.read("GET /changes/:id/values", list)
  })
}

data Wanted { content_type: Text, step: Int, only: Trouble?, from: Text?, limit: PageSize = 50 }
Wanted is http.Query { content_type as "type" }

data Group { value: Value?, trouble: Trouble, becomes: Value?, count: Int }
Group is Json { writes_null = true }

data GroupPage { revision: Int, groups: List<Group>, next: Text? }
GroupPage is Json { writes_null = true }

fn list(_: SignedIn<Text>, request: Request, id: Str, wanted: Wanted) -> GroupPage {
  database.read(request, state => {
    change = state.current_change(id)
    migration = state.migration(change)
    plan = migration.plans.get(wanted.content_type) else fail error.not_found()
    if not (0 <= wanted.step < plan.steps.size) { fail error.not_found() }

    start = wanted.from.map(text => rank_in(text))
    var page = GroupPage { revision: change.revision, groups: [], next: none }, page_bytes = 0
    for tally in tallies(state, id, migration, wanted) {
      if start is some(rank) and tally.rank() < rank { continue }
      if page.groups.size == wanted.limit or page_bytes >= max_page_bytes {
        page.next = "{tally.count}{tally.first.path()}"
        break
      }

      Finding { value, trouble, becomes, .. } =
        finding_of(state, id, migration, tally.first, wanted.step) else panic("it was counted")
      group = Group { value, trouble, becomes, count: tally.count }
      page_bytes += json.encode(group).size
      page.groups.push(group)
    }

    page
  })
}

// How many items have the same finding, and the first of them in the trial's order. The values may
// come to as much as all of the content, so they're only worked out again for a page.
data Tally { count: Size, first: Item }

fn Tally.rank(self) -> (Int, Text) { (-@count, @first.path()) }

// A page's `next` is a count and then a path. Unlike a position, that skips no group when earlier
// ones have been dealt with.
fn rank_in(next: Str) -> (Int, Text) {
  digits = next.cut('/').0
  if digits.to_int() is some(count) and count > 0 { return (-count, next[digits.size..]) }
  fail error.bad_request("`from` isn't a page's `next`.")
}

// The largest come first.
fn tallies(state: State, id: Str, migration: Migration, wanted: Wanted) -> List<Tally> {
  claim every tally in result { trial.is_affected(state, migration, tally.first) }

  var found = List<Tally>(), positions = Map<[u8; 32], Int>()
  for item in trial.affected_items(state, migration) {
    if item.content_type != wanted.content_type { continue }
    finding = finding_of(state, id, migration, item, wanted.step) else continue
    if wanted.only is some(trouble) and trouble != finding.trouble { continue }

    at = positions.get_or_insert(sha256.sha256(json.encode(finding)), found.size)
    if at == found.size { found.push(Tally { count: 0, first: item }) }
    found[at].count += 1
  }

  found.sorted_by(tally => -tally.count)
}

fn finding_of(state: State, id: Str, migration: Migration, item: Item, step: Int) -> Finding? {
  proved require trial.is_affected(state, migration, item)

  converted = trial.convert_item(state, id, migration, item)
  copy converted.findings.first_where(finding => finding.step == step)
}
