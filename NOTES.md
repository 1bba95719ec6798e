# Notes

## Open questions about the spec
- **May an administrator leave an author's repair of her draft unused?** Say that "07" becomes an
  integer and then a boolean, and its author repairs the second step. Only she may replace that repair,
  but an administrator who names the latest `repairs_revision` may still give "07" up at the first step.
  That's a loss to accept, and her repair is kept. Should it get 403 too?

## Rules that must always hold
1. Every published entry satisfies the published model.
2. No value is discarded by a conversion unless an administrator accepted the loss of that very
   value, or an editor replaced that very value in a repair.
3. Converting a draft never publishes it, and never overwrites what its author wrote.
4. The model and the entries switch together. Nobody sees half of a publication, even after a crash.
5. An older app gets an entry that satisfies the model it asked for, or a refusal.
6. Nobody's edit is overwritten by someone who hadn't seen it.
7. Only an administrator changes the model, only the team changes content, and only the team sees
   drafts.
8. A repair is saved only for the revision of the item that its editor named.
9. Nobody discards a draft or abandons a change without naming its latest state.
10. A date that a step's formats read in two ways is never guessed. Only a row or a repair settles it.
11. If an entry was converted with no finding, repair or default, an older app reads back exactly
    what it held.
12. While a repair's step is there and meets its value, no option or default takes its place.
    Editing them never undoes a repair.
13. No app is shown a value once its removal has been published.
14. An older app reads an entry's other fields just as it did before an optional field was removed,
    unless rule 5 refuses it what's left of the entry.
15. Saving a repair removes no other, except the one that it replaces.
16. A separator with whitespace at both ends never cuts inside a word.

## Other rules
- A field that's sent as null, "" or [] has no value, so it doesn't satisfy a required field.
- A draft may lack required fields, but can't hold an unknown field or a value of the wrong kind.
- A save that names a model version from before its type last changed gets 409. Older apps can read
  an earlier shape, but not write it.
- A conversion raises a draft's revision if it changes the draft. It raises an entry's only if the
  entry was repaired, and a step's options aren't repairs.
- A draft with values set aside can't be published until its author clears them.
- A draft whose entry has been withdrawn can't be published. Its fields can go in a new draft.
- A draft's unconvertible value holds up the change until its author repairs or edits it. An
  administrator may give the value up instead, which is then a loss to accept. Only the author can
  withdraw that, or replace it with a value.
- A repair takes effect only when its change is published. It survives other edits to the item and
  to the steps. It ends for good when its field is edited, or the field that it's split from, and
  it isn't used while its step is gone or meets another value.
- A publication that uses a repair or a row on an item's field ends other changes' repairs that come
  from that field, even if the value stays the same. A format, a separator or a default doesn't.
- Steps that differ only in their options, such as a `default`, are the same step. Its repairs beat
  every option, even where the value would now convert exactly.
- A repair is for one field, and never passes to another that takes that field's name. If a change
  has equal steps for that field, a repair answers only one of them: the first, say, or the second.
- A repair that would replace another, or leave it unused, gets 409 unless it names the latest
  `repairs_revision`, even if it's the same repair again. Repairs of different values don't get in each other's way.
- A repair doesn't go with a draft that's published as an entry, and doesn't follow its field to a step
  that calls it by another name.
- A split's `separator` isn't an option. Changing it may leave a later step's repair unused, with no 409.
- A repair that leaves an entry's fields as they were isn't an edit, so an older draft may replace it.
- A repair can answer a loss from a change of type, but not one from removing a field.
- Publishing a change makes the other open ones outdated, until their steps are sent again.
- The first part of a split is required if the field was, and the second is optional.
- An older app sees the defaults and repairs that an entry has been given since its version.
- As text, a list's items are joined with ", ". "yes", "no", "1" and "0" convert to booleans, as a
  loss of spelling.
- With `date_formats` or `separator`, whitespace is any of Unicode's, such as a no-break space. Inside
  a date, the spaces and the comma have to be just as in the format.
- Older apps are served by today's rule for separators, even where a change was published before
  " and " was matched whole. The lists that such a change made aren't converted again.
- An option that's sent as null is left out, and a format may be listed twice. A row's "" or [] is of
  the wrong kind, so only null gives a value up.
- A row with a null `to` goes by whether the field is required at its own step.
- Types can't be renamed or removed, and the order of an entry's fields means nothing.
- A request that leaves out a revision that it needs gets 400, even if it's for someone else's draft.
  One that names a revision gets its 403 first, whichever revision of the draft that is.
- An accepted loss may take a value out of a draft's fields. It stays on the draft, set aside.
- A value that's set aside has the name that its field had at that step, which its author may not know.
- A change of spelling is a loss, so "007" becomes 7 only if that's accepted.
- Anyone may read published entries, without signing in. Everyone on the team may read every draft
  and change.
- Whether a removal gives 410 goes by whether the field is required at that step, even if the same
  change has just made it optional or required.
- If what's left of a split doesn't fit an older app's kind, as "2027" isn't a date, that entry gets 409
  or is `unavailable`, even if the field is optional.
- A field that takes a removed one's name never stands in for it in an older app.
- A default isn't an edit. If its field is made optional again, a draft from before can be published
  over the entry, and the default goes with no warning.
- Steps that cancel out are still undone one by one. After text to integer and back, an app from
  before is refused a new "abc", though that would fit its model.
- With 100,000 entries and drafts, no draft can be started, even to correct an entry.
- No route resets a password or enables a disabled editor, and that editor's name stays taken.
- Only a request has a limit on its size, and an entry or a draft has none.
