// The route with which the team sees what a change would do to the content.
import format
import json { Json }
import server/http { Request, SignedIn }
import server/verbs { Verbs }
import ./conversion { Finding, Trouble }
import ./paging { PageSize, max_page_bytes }
import ./state { database }
import ./trial { Summary }

pub fn add_routes(edit router: http.Router<Text>) {
  router.with(http.Options { time_limit: 120s }, group => {
    group.read("GET /changes/:id/trial", report)
  })
}

data Wanted is http.Query { only: Trouble?, from: Text = "", limit: PageSize = 50 }

// A page's `next` is its fingerprint, if it has one, and then the path of the next page's first
// item.
fn Wanted.earlier_fingerprint(self) -> Str { @from.cut('/').0 }
fn Wanted.first_path(self) -> Str { @from[@earlier_fingerprint().size..] }

data Troubled { item: Text, item_revision: Int, findings: List<Finding> }

// The summary covers all of the content, whichever page of items this is.
data Report { revision: Int, summary: format.Flat<Summary>, items: List<Troubled>, next: Text? }
Report is Json { writes_null = true }

fn report(_: SignedIn<Text>, request: Request, id: Str, wanted: Wanted) -> Report {
  database.read(request, state => {
    change = state.current_change(id)
    var items = List<Troubled>(), page_bytes = 0, next_path: Text? = none
    tried = trial.run(
      state,
      id,
      state.migration(change),
      keeps_results: false,
      (item, converted) => {
        if next_path is not none or item.path() < wanted.first_path() { return }
        findings = converted.findings.filter(it => wanted.only is none or wanted.only == it.trouble)
        if findings.is_empty() { return }
        if items.size == wanted.limit or page_bytes >= max_page_bytes {
          next_path = item.path()
        } else {
          page_bytes += json.encode(findings).size
          item_revision = state.item_revision(item) else panic("an item that was tried is there")
          items.push(Troubled { item: item.path(), item_revision, findings })
        }
      },
    )

    // If the losses have changed since an earlier page was read, that page may have lacked one.
    var summary = copy tried.summary
    if not wanted.from.is_empty() and summary.losses_fingerprint != wanted.earlier_fingerprint() {
      summary.losses_fingerprint = none
    }

    next = next_path.map(path => (summary.losses_fingerprint else "") + path)
    Report { revision: change.revision, summary: format.Flat(summary), items, next }
  })
}
