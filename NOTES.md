# Notes

## Open questions about the spec
- **May an accepted loss take a value out of someone's draft?** The spec allows accepted losses, and
  also forbids overwriting an author's edits. Here the value leaves the draft's fields only if the
  loss was accepted, and even then it stays on the draft, set aside, until its author clears it.
- **Is a change of spelling a loss?** Here it is: "007" becomes 7 only if that's accepted, since 7
  doesn't convert back to "007".
- **Who may read published entries?** Here anyone may, without signing in. Drafts and model changes
  are for the team alone, and everyone on the team may read them all.
- **Is removing an optional field reversible?** Here it isn't. An older app is refused, and not told
  that the entry never had the value.

## Rules that must always hold
1. Every published entry satisfies the published model.
2. No value is discarded by a conversion unless an administrator accepted the loss of that very
   value, or an editor replaced that very value in a repair.
3. Converting a draft never publishes it, and never overwrites what its author wrote.
4. The model and the entries switch together. Nobody sees half of a publication, even after a crash.
5. An older app gets an entry that satisfies the model it asked for, or a refusal.
6. Nobody's edit is overwritten by someone who hadn't seen it.
7. Only an administrator changes the model, only the team changes content, and only the team sees
   drafts.
