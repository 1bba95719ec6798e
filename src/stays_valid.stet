// The proof that a publication leaves every entry and draft fitting the new model.
part of publication

proof fn stays_valid(done: Publication, before: State, after: State, change_id: Str) {
  require done.leads_from(before, after, change_id),
    after.versions.size() == before.versions.size() + 1
  claim if before.is_valid() { after.is_valid() }

  if not before.is_valid() { return }
  prove every key: (Text, Text) { after.entry_is_valid(key) } by {
    entry_stays_valid(done, before, after, change_id, key)
  }

  prove every id: Text { after.draft_is_valid(id) } by {
    draft_stays_valid(done, before, after, change_id, id)
  }
}

proof fn entry_stays_valid(
  done: Publication,
  before: State,
  after: State,
  change_id: Str,
  key: (Text, Text),
) {
  require done.leads_from(before, after, change_id),
    after.versions.size() == before.versions.size() + 1
  require before.entry_is_valid(key)
  claim after.entry_is_valid(key)

  item = Item { status: :live, content_type: key.0, id: key.1 }
  prove trial.is_affected(before, done.migration, item)
    == any one in done.tried { one.item == item }
  if done.tried.first_where(one => one.item == item) is some(one) {
    prove trial.is_conversion_of(before, change_id, done.migration, one)
    prove is_saved(before, after, one.item, one.converted, before.versions.size())
    prove not conversion.needs_repair(one.converted.findings)
    prove identical(before.published_shape(key.0), some(done.migration.plans[key.0].shapes[0]))
    prove identical(after.published_shape(key.0), some(done.migration.plans[key.0].final_shape()))
  } else {
    prove identical(after.entries.row(key), before.entries.row(key))
  }
}

proof fn draft_stays_valid(
  done: Publication,
  before: State,
  after: State,
  change_id: Str,
  id: Text,
) {
  require done.leads_from(before, after, change_id),
    after.versions.size() == before.versions.size() + 1
  require before.draft_is_valid(id)
  claim after.draft_is_valid(id)

  if done.tried.first_where(one => one.item.status is :draft and one.item.id == id) is some(one) {
    prove trial.is_conversion_of(before, change_id, done.migration, one)
    prove is_saved(before, after, one.item, one.converted, before.versions.size())
    prove trial.is_affected(before, done.migration, one.item)
    prove identical(
      before.published_shape(one.item.content_type),
      some(done.migration.plans[one.item.content_type].shapes[0]),
    )
    prove identical(
      after.published_shape(one.item.content_type),
      some(done.migration.plans[one.item.content_type].final_shape()),
    )
  } else {
    prove identical(after.drafts.row(id), before.drafts.row(id))
    was = before.drafts.row(id) else return
    prove not trial.is_affected(before, done.migration, Item {
      status: :draft,
      content_type: was.content_type,
      id,
    })
  }
}
