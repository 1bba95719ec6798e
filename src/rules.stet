// The rules that every change to the stored data has to follow.
part of state

pub State is saved_state.Stored {
  keeps_members = true

  fn rules(before: State, after: State, edit tx: Tx) {
    // These two are proved of every route, and never run.
    if not tx.skips_proof {
      // The model moves on only with the rows that a trial of an open change came to, and only if
      // its sender accepted that trial's losses. To test that here would take a second conversion
      // of everything.
      proved require after.model_version() == before.model_version()
        or (after.seen.row(tx.user_id) is some(:trial(id, accept_losses))
          and is_publication(before, after, id, accept_losses))

      // Content goes on fitting the published model. `content_fits` also guards that, below.
      proved require if before.is_valid() { after.is_valid() }
    }

    // A new table won't compile until it's listed here.
    State { versions, changes, repairs, entries, drafts, seen } = after

    only_appended = versions.all_changes(before.versions, (number, was, _) => {
      was is none and number == before.model_version() + 1
    })

    kept_versions =
      tx.keeps_rule("model versions are added one at a time, and never altered", only_appended)
    proved require kept_versions

    model_untouched = versions.all_changes(before.versions, (_, _, _) => false)
      and changes.all_changes(before.changes, (_, _, _) => false)
    tx.guard_rule(
      "only an administrator changes the model",
      tx.role >= admin_role or model_untouched,
    )

    tx.guard_rule("every entry and draft fits the published model", content_fits(before, after))

    content_untouched = entries.all_changes(before.entries, (_, _, _) => false)
      and drafts.all_changes(before.drafts, (_, _, _) => false)
      and repairs.all_changes(before.repairs, (_, _, _) => false)
    tx.guard_rule("only the team changes content", tx.user_id != "" or content_untouched)

    repaired_by_author = repairs.all_changes(before.repairs, ((_, item_id), was, now) => {
      author = drafts.read(item_id, draft => copy draft.author) else return true
      earlier = was?.list else []
      author == tx.user_id or (now?.list else []).all(it => it.value is none or earlier.has(it))
    })

    tx.guard_rule("only its author gives a draft new values in a repair", repaired_by_author)

    replaced_by_author = repairs.all_changes(before.repairs, ((_, item_id), was, now) => {
      author = drafts.read(item_id, draft => copy draft.author) else return true
      later = now?.list else []
      author == tx.user_id or (was?.list else []).all(earlier => {
        earlier.value is none or later.all(it => it == earlier or not it.is_for_same_value(earlier))
      })
    })

    tx.guard_rule("only its author replaces a repair that gave a draft a value", replaced_by_author)

    by_author = drafts.all_changes(before.drafts, (_, was, now) => {
      (was is none or was?.author == tx.user_id or (now is none and tx.role >= admin_role))
        and (now is none or now?.author == tx.user_id)
    })

    is_conversion = after.model_version() != before.model_version()
    kept_drafts = tx.keeps_rule("only its author writes a draft", is_conversion or by_author)
    proved require kept_drafts
    tx.guard_rule(
      "a conversion publishes nothing and drops nothing",
      not is_conversion or only_converts(before, after),
    )

    kept_revisions =
      tx.keeps_rule("each edit raises its row's revision by one", edits_are_counted(before, after))
    proved require kept_revisions

    named = seen.get(tx.user_id)
    kept_repairs = tx.keeps_rule(
      "a repair is saved only for the revision of the item that its editor named",
      repairs_are_informed(before, after, named),
    )

    proved require kept_repairs

    kept_others = tx.keeps_rule(
      "saving a repair removes no other, except the one that it replaces",
      saves_keep_other_repairs(before, after),
    )

    proved require kept_others

    kept_removals = tx.keeps_rule(
      "a draft is removed only by someone who named its latest revision",
      is_conversion or draft_removals_are_informed(before, after, named),
    )

    proved require kept_removals

    kept_changes = tx.keeps_rule(
      "a change is abandoned only by someone who named its latest steps and repairs",
      change_removals_are_informed(before, after, named),
    )

    proved require kept_changes

    kept_endings = tx.keeps_rule(
      "a repair ends when its field is edited",
      is_conversion or edits_end_repairs(before, after),
    )

    proved require kept_endings
  }
}

// Looks at the rows that changed, or at every row if the model did.
fn content_fits(before: State, after: State) -> Bool {
  published = after.model_at(after.model_version()) else return false
  if after.model_version() != before.model_version() {
    return after.entries.all().all(row => entry_fits(published, row.key().0, row.value()))
      and after.drafts.all().all(row => draft_fits(published, row.value()))
  }

  after.entries.all_changes(before.entries, ((content_type, _), _, now) => {
    if now is some(entry) { entry_fits(published, content_type, entry) } else { true }
  })
    and after.drafts.all_changes(before.drafts, (_, _, now) => {
      if now is some(draft) { draft_fits(published, draft) } else { true }
    })
}

fn entry_fits(published: Model, content_type: Str, entry: Entry) -> Bool {
  published.get(content_type) is some(shape) and model.satisfies(shape, entry.fields)
}

fn draft_fits(published: Model, draft: Draft) -> Bool {
  published.get(draft.content_type) is some(shape) and model.misfit(shape, draft.fields) is none
}

// A route that replaces something saves one more than the revision that its caller saw, so this
// holds only if that was the latest. `Publication.leads_from` covers the revisions in a conversion.
inline fn edits_are_counted(before: State, after: State) -> Bool {
  if after.model_version() != before.model_version() { return true }

  after.entries.all_changes(before.entries, (_, was, now) => follows(was?.revision, now?.revision))
    and after.drafts.all_changes(before.drafts, (_, was, now) => {
      follows(was?.revision, now?.revision)
        and (was is none or now is none or now?.base == was?.base)
    })
    and after.changes.all_changes(
      before.changes,
      (_, was, now) => follows(was?.revision, now?.revision),
    )
    and after.repairs.all_changes(before.repairs, ((change_id, _), was, now) => {
      follows(was?.revision, now?.revision)
        and (now is not none or not after.changes.has(change_id))
    })
}

inline fn repairs_are_informed(before: State, after: State, named: Seen?) -> Bool {
  after.repairs.all_changes(before.repairs, ((_, item_id), was, now) => {
    earlier = was?.list else []
    (now?.list else []).all(repair => earlier.has(repair))
      or (named is some(:item(item, revision))
        and item.id == item_id
        and after.item_revision(item) == revision)
  })
}

inline fn saves_keep_other_repairs(before: State, after: State) -> Bool {
  after.repairs.all_changes(before.repairs, (_, was, now) => {
    (earlier, later) = (was?.list else [], now?.list else [])
    later.all(repair => earlier.has(repair))
      or earlier.all(repair => later.any(kept => kept.is_for_same_value(repair)))
  })
}

inline fn draft_removals_are_informed(before: State, after: State, named: Seen?) -> Bool {
  after.drafts.all_changes(before.drafts, (id, was, now) => {
    now is not none
      or (named is some(:item(item, revision)) and item.id == id and was?.revision == revision)
  })
}

inline fn change_removals_are_informed(before: State, after: State, named: Seen?) -> Bool {
  is_conversion = after.model_version() != before.model_version()
  after.changes.all_changes(before.changes, (id, was, now) => {
    now is not none
      or (is_conversion and named is some(:trial(published_id, _)) and published_id == id)
      or (named is some(:change(named_id, revision, repairs_revision))
        and named_id == id
        and was?.revision == revision
        and before.change_repairs_revision(id) == repairs_revision)
  })
}

inline fn edits_end_repairs(before: State, after: State) -> Bool {
  after.entries.all_changes(before.entries, ((content_type, id), was, now) => {
    (some(old_entry), some(entry)) = (was, now) else return true
    repair_ending.are_ended_by_edit(
      before, after.repairs, content_type, id, old_entry.fields, entry.fields,
    )
  })
    and after.drafts.all_changes(before.drafts, (id, was, now) => {
      (some(old_draft), some(draft)) = (was, now) else return true
      repair_ending.are_ended_by_edit(
        before, after.repairs, old_draft.content_type, id, old_draft.fields, draft.fields,
      )
    })
}

// Whether a row was added with revision 1, moved on to its next revision, or removed.
fn follows(was: Int?, now: Int?) -> Bool {
  next = now else return true
  next > Int.min_value() and next - 1 == (was else 0)
}

// Every entry is still an entry, every draft is still its author's draft, and there are no new
// ones.
fn only_converts(before: State, after: State) -> Bool {
  after.entries.all_changes(before.entries, (_, was, now) => {
    was is some(old_entry) and now is some(entry) and entry.published_at == old_entry.published_at
  })
    and after.drafts.all_changes(before.drafts, (_, was, now) => {
      was is some(old_draft)
        and now is some(draft)
        and draft.author == old_draft.author
        and draft.base == old_draft.base
        and draft.set_aside.first_items(old_draft.set_aside.size) == old_draft.set_aside
    })
}
