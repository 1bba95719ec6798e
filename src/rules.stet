// The rules that every change to the stored data has to follow. `State.rules` lists them, and their
// definitions come after it, in the same order.
part of state

pub State is saved_state.Stored {
  keeps_members = true

  fn rules(before: State, after: State, edit tx: Tx) {
    // A new table won't compile until it's listed here, so that its rules aren't forgotten.
    State { versions: _, changes: _, repairs: _, entries: _, drafts: _, seen } = after
    named = seen.get(tx.user_id)

    // These two are proved of every route, and never run. To test the first would take a second
    // conversion of everything, and `content_fits` guards the second.
    if not tx.skips_proof {
      proved require publishes_only_what_was_tried(before, after, tx.user_id)
      proved require if before.is_valid() { after.is_valid() }
    }

    // The rest are checked on every write, and those with a `proved require` are proved too.
    kept_versions = tx.keeps_rule(
      "model versions are added one at a time, and never altered",
      versions_are_appended(before, after),
    )
    proved require kept_versions

    tx.guard_rule(
      "only an administrator changes the model",
      tx.role >= admin_role or model_is_untouched(before, after),
    )
    tx.guard_rule("every entry and draft fits the published model", content_fits(before, after))
    tx.guard_rule(
      "only the team changes content",
      tx.user_id != "" or content_is_untouched(before, after),
    )
    tx.guard_rule(
      "only its author gives a draft new values in a repair",
      unless_author(before, after, tx.user_id, gives_no_new_value),
    )
    tx.guard_rule(
      "only its author replaces a repair that gave a draft a value",
      unless_author(before, after, tx.user_id, replaces_no_value),
    )

    kept_drafts =
      tx.keeps_rule("only its author writes a draft", authors_write_drafts(before, after, tx))
    proved require kept_drafts

    tx.guard_rule("a conversion publishes nothing and drops nothing", only_converts(before, after))

    kept_revisions =
      tx.keeps_rule("each edit raises its row's revision by one", edits_are_counted(before, after))
    proved require kept_revisions

    kept_repairs = tx.keeps_rule(
      "a repair is saved only for the revision of the item that its editor named",
      repairs_are_informed(before, after, named),
    )
    proved require kept_repairs

    kept_others = tx.keeps_rule(
      "saving a repair removes no other, except the one that it replaces",
      saves_keep_other_repairs(before, after),
    )
    proved require kept_others

    kept_removals = tx.keeps_rule(
      "a draft is removed only by someone who named its latest revision",
      draft_removals_are_informed(before, after, named),
    )
    proved require kept_removals

    kept_changes = tx.keeps_rule(
      "a change is abandoned only by someone who named its latest steps and repairs",
      change_removals_are_informed(before, after, named),
    )
    proved require kept_changes

    kept_endings =
      tx.keeps_rule("a repair ends when its field is edited", edits_end_repairs(before, after))
    proved require kept_endings
  }
}

// Whether the write publishes a change.
inline fn is_conversion(before: State, after: State) -> Bool {
  after.model_version() != before.model_version()
}

// The model moves on only with the rows that a trial of an open change came to, and only if its
// sender accepted that trial's losses.
spec fn publishes_only_what_was_tried(before: State, after: State, user_id: Str) -> Bool {
  not is_conversion(before, after)
    or (after.seen.row(user_id) is some(:trial(id, accept_losses))
      and is_publication(before, after, id, accept_losses))
}

inline fn versions_are_appended(before: State, after: State) -> Bool {
  after.versions.all_changes(before.versions, (number, was, _) => {
    was is none and number == before.model_version() + 1
  })
}

fn model_is_untouched(before: State, after: State) -> Bool {
  after.versions.all_changes(before.versions, (_, _, _) => false)
    and after.changes.all_changes(before.changes, (_, _, _) => false)
}

// Looks at the rows that changed, or at every row if the model did.
fn content_fits(before: State, after: State) -> Bool {
  published = after.model_at(after.model_version()) else return false
  if is_conversion(before, after) {
    return after.entries.all().all(row => entry_fits(published, row.key().0, row.value()))
      and after.drafts.all().all(row => draft_fits(published, row.value()))
  }

  after.entries.all_changes(before.entries, ((content_type, _), _, now) => {
    if now is some(entry) { entry_fits(published, content_type, entry) } else { true }
  })
    and after.drafts.all_changes(before.drafts, (_, _, now) => {
      if now is some(draft) { draft_fits(published, draft) } else { true }
    })
}

fn entry_fits(published: Model, content_type: Str, entry: Entry) -> Bool {
  published.get(content_type) is some(shape) and model.satisfies(shape, entry.fields)
}

fn draft_fits(published: Model, draft: Draft) -> Bool {
  published.get(draft.content_type) is some(shape) and model.misfit(shape, draft.fields) is none
}

fn content_is_untouched(before: State, after: State) -> Bool {
  after.entries.all_changes(before.entries, (_, _, _) => false)
    and after.drafts.all_changes(before.drafts, (_, _, _) => false)
    and after.repairs.all_changes(before.repairs, (_, _, _) => false)
}

// Where the user changes the repairs of someone else's draft, `allows` the earlier and later lists.
fn unless_author(
  before: State,
  after: State,
  user_id: Str,
  allows: fn([Repair], [Repair]) -> Bool,
) -> Bool {
  after.repairs.all_changes(before.repairs, ((_, item_id), was, now) => {
    author = after.drafts.read(item_id, draft => copy draft.author) else return true
    author == user_id or allows(was?.list else [], now?.list else [])
  })
}

fn gives_no_new_value(earlier: [Repair], later: [Repair]) -> Bool {
  later.all(repair => repair.value is none or earlier.has(repair))
}

fn replaces_no_value(earlier: [Repair], later: [Repair]) -> Bool {
  earlier.all(repair => {
    repair.value is none or later.all(it => it == repair or not it.is_for_same_value(repair))
  })
}

// An administrator may discard anyone's draft.
inline fn authors_write_drafts(before: State, after: State, tx: Tx) -> Bool {
  if is_conversion(before, after) { return true }

  after.drafts.all_changes(before.drafts, (_, was, now) => {
    (was is none or was?.author == tx.user_id or (now is none and tx.role >= admin_role))
      and (now is none or now?.author == tx.user_id)
  })
}

// Every entry is still an entry, every draft is still its author's draft, and there are no new
// ones.
fn only_converts(before: State, after: State) -> Bool {
  if not is_conversion(before, after) { return true }

  after.entries.all_changes(before.entries, (_, was, now) => {
    was is some(old_entry) and now is some(entry) and entry.published_at == old_entry.published_at
  })
    and after.drafts.all_changes(before.drafts, (_, was, now) => {
      was is some(old_draft)
        and now is some(draft)
        and draft.author == old_draft.author
        and draft.base == old_draft.base
        and draft.set_aside.first_items(old_draft.set_aside.size) == old_draft.set_aside
    })
}

// A route that replaces something saves one more than the revision that its caller saw, so this
// holds only if that was the latest. `Publication.leads_from` covers the revisions in a conversion.
inline fn edits_are_counted(before: State, after: State) -> Bool {
  if is_conversion(before, after) { return true }

  after.entries.all_changes(before.entries, (_, was, now) => follows(was?.revision, now?.revision))
    and after.drafts.all_changes(before.drafts, (_, was, now) => {
      follows(was?.revision, now?.revision)
        and (was is none or now is none or now?.base == was?.base)
    })
    and after.changes.all_changes(
      before.changes,
      (_, was, now) => follows(was?.revision, now?.revision),
    )
    and after.repairs.all_changes(before.repairs, ((change_id, _), was, now) => {
      follows(was?.revision, now?.revision)
        and (now is not none or not after.changes.has(change_id))
    })
}

// Whether a row was added with revision 1, moved on to its next revision, or removed.
fn follows(was: Int?, now: Int?) -> Bool {
  next = now else return true
  next > Int.min_value() and next - 1 == (was else 0)
}

inline fn repairs_are_informed(before: State, after: State, named: Seen?) -> Bool {
  after.repairs.all_changes(before.repairs, ((_, item_id), was, now) => {
    earlier = was?.list else []
    (now?.list else []).all(repair => earlier.has(repair))
      or (named is some(:item(item, revision))
        and item.id == item_id
        and after.item_revision(item) == revision)
  })
}

inline fn saves_keep_other_repairs(before: State, after: State) -> Bool {
  after.repairs.all_changes(before.repairs, (_, was, now) => {
    (earlier, later) = (was?.list else [], now?.list else [])
    later.all(repair => earlier.has(repair))
      or earlier.all(repair => later.any(kept => kept.is_for_same_value(repair)))
  })
}

inline fn draft_removals_are_informed(before: State, after: State, named: Seen?) -> Bool {
  if is_conversion(before, after) { return true }

  after.drafts.all_changes(before.drafts, (id, was, now) => {
    now is not none
      or (named is some(:item(item, revision)) and item.id == id and was?.revision == revision)
  })
}

inline fn change_removals_are_informed(before: State, after: State, named: Seen?) -> Bool {
  after.changes.all_changes(before.changes, (id, was, now) => {
    now is not none
      or (is_conversion(before, after)
        and named is some(:trial(published_id, _))
        and published_id == id)
      or (named is some(:change(named_id, revision, repairs_revision))
        and named_id == id
        and was?.revision == revision
        and before.change_repairs_revision(id) == repairs_revision)
  })
}

inline fn edits_end_repairs(before: State, after: State) -> Bool {
  if is_conversion(before, after) { return true }

  after.entries.all_changes(before.entries, ((content_type, id), was, now) => {
    (some(old_entry), some(entry)) = (was, now) else return true
    repair_ending.are_ended_by_edit(
      before, after.repairs, content_type, id, old_entry.fields, entry.fields,
    )
  })
    and after.drafts.all_changes(before.drafts, (id, was, now) => {
      (some(old_draft), some(draft)) = (was, now) else return true
      repair_ending.are_ended_by_edit(
        before, after.repairs, old_draft.content_type, id, old_draft.fields, draft.fields,
      )
    })
}
