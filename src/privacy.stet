// The proof that the public routes give away nothing of the team's unpublished work.
import error
import ./delivery { EntryPage, EntryView, ModelView, Wanted }
import ./state { State }

// A request that anyone may make, and the `model_version` in it.
pub data PublicRead { route: PublicRoute, model_version: Int? }

pub type PublicRoute =
  | model
  | entry(content_type: Text, id: Text)
  | page(content_type: Text, wanted: Wanted)

type Outcome = model(ModelView) | entry(EntryView) | page(EntryPage) | refused(error.Error)

// Swapping all the drafts, open changes and repairs for any others makes no difference to a public
// reply or refusal. Nothing calls this. It's only here to be proved.
pub fn keeps_unpublished_work_secret(
  edit state: State,
  other: State,
  asked: PublicRead,
) -> ProofOnly<Bool> fails nothing {
  claim result

  before = outcome_of(state, asked)
  state.drafts = copy other.drafts
  state.changes = copy other.changes
  state.repairs = copy other.repairs
  state.seen = copy other.seen
  after = outcome_of(state, asked)
  proof_only(identical(before, after))
}

fn outcome_of(state: State, asked: PublicRead) -> Outcome {
  version = asked.model_version
  match asked.route {
    :model => Outcome.model(delivery.model_in(state, version))
    :entry(content_type, id) => :entry(delivery.entry_in(state, content_type, id, version))
    :page(content_type, wanted) => :page(delivery.page_in(state, content_type, version, wanted))
  } catch failure {
    :refused(failure)
  }
}
