# Notes

## Open questions about the spec
There are none.

## Rules that must always hold
1. Every published entry satisfies the published model.
2. No value is discarded by a conversion unless an administrator accepted the loss of that very
   value, or an editor replaced that very value in a repair.
3. Converting a draft never publishes it, and never overwrites what its author wrote.
4. The model and the entries switch together. Nobody sees half of a publication, even after a crash.
5. An older app gets an entry that satisfies the model it asked for, or a refusal.
6. Nobody's edit is overwritten by someone who hadn't seen it.
7. Only an administrator changes the model, only the team changes content, and only the team sees
   drafts.
8. A repair is saved only for the revision of the item that its editor named.
9. Nobody discards a draft or abandons a change without naming its latest state.
10. A date that a step's formats read in two ways is never guessed. Only a row or a repair settles it.
11. If an entry was converted with no finding, repair or default, an older app reads back exactly
    what it held.
12. While a repair's step is there and meets its value, no option or default takes its place, even
    where the value would now convert exactly. Editing them never undoes a repair. Known faults 2, 3
    and 4 in README.md can break this.
13. No app is shown a value once its removal has been published.
14. An older app reads an entry's other fields just as it did before an optional field was removed,
    unless rule 5 refuses it what's left of the entry.
15. Saving a repair removes no other, except the one that it replaces.
16. A separator with whitespace at both ends never cuts inside a word.

## Other rules

### Entries and drafts
- A field that's sent as null, "" or [] has no value, so it doesn't satisfy a required field. The order
  of an entry's fields means nothing.
- A draft may lack required fields, but can't hold an unknown field or a value of the wrong kind.
- A save that names a model version from before its type last changed gets 409. Older apps can read
  an earlier shape, but not write it.
- A draft whose entry has been withdrawn can't be published. Its fields can go in a new draft.
- A value that a draft loses in a conversion stays on the draft, set aside, and the draft can't be
  published until its author clears it. It has the name that its field had at that step, which its
  author may not know.
- A conversion raises a draft's revision if it changes the draft. It raises an entry's only if it uses
  a repair and changes the entry's fields. Otherwise a draft from before can be published over the entry
  with no warning, and so replace a repair that kept a value, or drop a default whose field is optional
  again.

### Changes and their steps
- Publishing a change makes the other open ones outdated, until their steps are sent again.
- Types can't be renamed or removed.
- The first part of a split is required if the field was, and the second is optional.
- As text, a list's items are joined with ", ". "yes", "no", "1" and "0" convert to booleans, which is
  a loss, like any change of spelling.
- With `date_formats` or `separator`, whitespace is any of Unicode's, such as a no-break space. Inside
  a date, the spaces and the comma have to be just as in the format.
- An option that's sent as null is left out, and a format may be listed twice.
- A row's "" or [] is of the wrong kind, so only null gives a value up. Whether it may goes by whether
  the field is required at the row's own step.

### Repairs
- A repair can answer a loss from a change of type, but not one from removing a field.
- A repair is for one field. It never passes to another that takes that field's name, and doesn't follow
  its field to a step that calls it by another name. Known fault 1 in README.md breaks this.
- If a change has equal steps for one field, a repair answers only the one that it was made for: the
  first, say, or the second. Known faults 2 and 3 in README.md break this.
- A repair survives edits to the steps and to the item's other fields. It ends for good when its field
  is edited, or the field that it's split from. It doesn't go with a draft that's published as an entry.
- Another change's repair or row ends a repair even if it leaves the value the same. That change's
  formats, separators and defaults end none.
- A split's `separator` isn't an option. Changing it may leave a later step's repair unused, with no 409.
- Sending the same repair again counts as replacing it. Repairs of different values don't get in each
  other's way.
- A draft's unconvertible value holds up the change until its author repairs or edits it. An
  administrator may give the value up instead, which is then a loss to accept. Only the author can
  withdraw that, or replace it with a value. If the author has repaired a later step, an administrator
  who names the latest `repairs_revision` may still give the value up at an earlier one, and the author's
  repair is kept.

### Older apps
- An older app sees the defaults and repairs that an entry has been given since its version.
- It's served by today's rule for separators, whenever the change was published. The stored lists stay
  as they were cut.
- A field that takes a removed one's name never stands in for it.
- If what's left of a split doesn't fit the app's kind, as "2027" isn't a date, that entry gets 409 or is
  `unavailable`, even if the field is optional.
- Steps that cancel out are still undone one by one. After text to integer and back, an app from
  before is refused a new "abc", though that would fit its model.

### The team
- A request that leaves out a revision that it needs gets 400, even if it's for someone else's draft.
  One that names a revision gets its 403 first, whichever revision of the draft that is.
- No route resets a password or enables a disabled editor, and that editor's name stays taken.
