# Reviews

## 2027-01-07, of c2c049a
Four bugs, all in how repairs are kept. None was found in the last ticket's work on removals. Each
case was run on the built server, where root is the administrator, ann and bob are editors, and
fields start as optional text.

### Bugs, worst first
**1. Repairing one field erases another field's repair, if that one's step is out of the change for now.**
- Input: an entry is {on: "01/05/2026", n: "x"}. A change makes `on` a date and `n` an integer. Ann
  repairs `on` to "2026-01-05". Root sends the steps without the first. Bob repairs `n` to 1, with no
  `repairs_revision`. Root puts the first step back, with `date_formats` ["DD/MM/YYYY"], and publishes.
- Right: `on` is "2026-01-05". NOTES.md says that a repair survives edits to the steps, is just not
  used while its step is gone, and that repairs of different values don't get in each other's way.
  Without Bob's repair, Ann's does come back with its step.
- Seen: Bob gets 200, and Ann's repair is gone for good. The trial has no findings, and "2026-05-01" is
  published. If the step comes back with no formats, the value needs repair again. Root erases an
  author's repair of her own draft in the same way, by giving up another of its values.

**2. Adding a default replaces the values that editors have already filled in.**
- Input: two entries have no `by`, and a change makes it required. Ann repairs the first to "Ann Lee".
  Root sends the step again with `default` "Staff", to cover the rest, and publishes.
- Right: "Ann Lee" and "Staff", or else a refusal such as `repair_in_use`. NOTES.md says that a repair
  survives edits to the steps, and rule 12 protects it from a step's options. README.md uses "options"
  only for a change of type, but no owner would want a fallback to beat what an editor typed, unseen.
- Seen: 200, a trial with no findings and no losses, and Ann's entry is published with "Staff".

**3. New options can undo a later step's repair, with no `repair_in_use`.**
- Input: an entry is {m: "TBC"}, and its type also has `on`. A change makes `m` an integer, makes `m`
  required, and makes `on` a date with ["DD/MM/YYYY"]. Ann repairs step 1 to 5. Another change makes
  `on` a date, and is published. Root sends the three steps again: the last without its formats, which
  no longer fit, and the first with the row {from: "TBC", to: 0}.
- Right: 409 `repair_in_use`, by rule 12 and README.md. The same request gets that if it leaves out the
  step for `on`.
- Seen: 200. The preview is {m: 0} with no repairs. It lists "TBC" as a loss, but not Ann's 5.

**4. A repair that gave a value can't be replaced as README.md says.**
- Input: an entry is {m: "about 1970"}, and a change makes `m` an integer. Ann repairs it to 1790 by
  mistake. She sends the repair again with 1970, and the latest `repairs_revision`, which is 1.
- Right: 200, and 1970. README.md says "To take the place of an earlier repair, send `repairs_revision`".
- Seen: 409 `no_such_finding`. She has to withdraw all of the item's repairs, other editors' too.

### For the owner to decide
Each was seen, and could hurt a user, but may be what's wanted.
- **Should a draft's repair go with it when it's published?** A draft's "01/05/2026" is repaired to
  "2026-01-05", and the step is then given ["DD/MM/YYYY"]. Its author publishes the draft unchanged. The
  entry has no repair, and becomes "2026-05-01" with no finding.
- **Should a repair follow its field through a rename?** With that repair on a live entry, root puts a
  rename of `on` to `day` first, and gives the step for `day` those formats. The preview is
  "2026-05-01", with no finding and no repair.
- **Is a repair that keeps a value an edit?** A row turns "Tech" into "tech", and Ann repairs one entry
  to stay "Tech". Its revision stays 1. Bob's draft from before becomes "tech", and once he clears what
  was set aside, he publishes over her choice with no `entry_changed`.
- **A separator that's a word cuts inside words,** since it's trimmed. " and " makes "Sandra and Bob"
  ["S", "ra", "Bob"], and "Alexander" ["Alex", "er"]. They're listed as losses, but one fingerprint
  accepts them with all the rest.
- **Both open questions in NOTES.md are as it says.** In the first, the older app's list is a 200 with
  no entries, so an app that ignores `unavailable` shows an empty site. In the second, removing an
  optional field turns an entry's 200 into 409, which the ticket's second "must hold" rules out.
- **A default can vanish,** as NOTES.md says. Once its field is optional again, an older draft is
  published over it with no warning.

### Tried, and found right
- 300 random histories of seven changes each, against a separate model of README.md, with every kind of
  step and option, and 3,600 repairs. It compared the trials' pages, the drafts and their values set
  aside, and 84,000 reads in every version, by id and in lists.
- Odd numbers, dates, text, repeated and misspelled keys, bad cursors, and strangers on the team's routes.
- Eight editors racing on one entry, four publications at once, 24 trials at once, and a repeated request.
- Six kills during or just after a publication of 30,000 entries, a second server on the same data, and
  a journal cut short, which is refused.
- 210 entries of 1 MiB, a list of 500,000 items, README.md's tour, and slow/full_size.py,
  slow/known_values.py and slow/removed_field.py.
