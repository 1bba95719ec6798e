# Notes

## Open questions about the spec
- **May an accepted loss take a value out of someone's draft?** The spec allows accepted losses, and
  also forbids overwriting an author's edits. Here the value leaves the draft's fields only if the
  loss was accepted, and even then it stays on the draft, set aside, until its author clears it.
- **Is a change of spelling a loss?** Here it is: "007" becomes 7 only if that's accepted, since 7
  doesn't convert back to "007".
- **Who may read published entries?** Here anyone may, without signing in. Drafts and model changes
  are for the team alone, and everyone on the team may read them all.
- **Is removing an optional field reversible?** Here it isn't. An older app is refused, and not told
  that the entry never had the value.
- **Is a default an edit?** Here it isn't. If the field is made optional again, a draft from before
  can be published over the entry, and the default goes with no warning.
- **Are steps that cancel out reversible?** Here each is undone in turn. After text to integer and
  back, an app from before is refused a new "abc", though that would fit its model.
- **Is there a limit on an entry's size?** Here there's only one on a request. Repairs and defaults
  can take an entry past 1 MiB, and a draft of it then can't be saved without being shortened.

## Rules that must always hold
1. Every published entry satisfies the published model.
2. No value is discarded by a conversion unless an administrator accepted the loss of that very
   value, or an editor replaced that very value in a repair.
3. Converting a draft never publishes it, and never overwrites what its author wrote.
4. The model and the entries switch together. Nobody sees half of a publication, even after a crash.
5. An older app gets an entry that satisfies the model it asked for, or a refusal.
6. Nobody's edit is overwritten by someone who hadn't seen it.
7. Only an administrator changes the model, only the team changes content, and only the team sees
   drafts.
8. A repair is saved only for the revision of the item that its editor named.
9. Nobody discards a draft or abandons a change without naming its latest state.

## Other rules
- A field that's sent as null, "" or [] has no value, so it doesn't satisfy a required field.
- A draft may lack required fields, but can't hold an unknown field or a value of the wrong kind.
- A save that names a model version from before its type last changed gets 409. Older apps can read
  an earlier shape, but not write it.
- A conversion raises a draft's revision if it changes the draft. It raises an entry's only if the
  entry was repaired.
- A draft with values set aside can't be published until its author clears them.
- A draft whose entry has been withdrawn can't be published. Its fields can go in a new draft.
- A draft's unconvertible value holds up the change until its author repairs or edits it. An
  administrator may give the value up instead, which is then a loss to accept. Only the author can
  withdraw that.
- A repair takes effect only when its change is published. It survives other edits to the item and
  to the steps. It ends for good when its field is edited, or the field that it's split from, and
  it isn't used while its step is gone or meets another value.
- A repair is for one field, and never passes to another that takes that field's name. If a change
  has equal steps, a repair answers only one of them: the first, say, or the second.
- A repair that would replace another, or leave it unused, gets 409 unless it names the latest
  `repairs_revision`. Repairs of different values don't get in each other's way.
- A repair can answer a loss from a change of type, but not one from removing a field.
- Publishing a change makes the other open ones outdated, until their steps are sent again.
- The first part of a split is required if the field was, and the second is optional.
- An older app sees the defaults and repairs that an entry has been given since its version.
- As text, a list's items are joined with ", ". "yes", "no", "1" and "0" convert to booleans, as a
  loss of spelling.
- Types can't be renamed or removed, and the order of an entry's fields means nothing.
- A request that leaves out a revision that it needs gets 400, even if it's for someone else's draft.
  One that names a revision gets its 403 first, whichever revision of the draft that is.
