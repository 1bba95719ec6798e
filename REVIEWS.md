# Reviews

## 2027-01-07, of c2c049a
Four bugs, all in how repairs are kept. None was found in the last ticket's work on removals. Each
case was run on the built server, where root is the administrator, ann and bob are editors, and
fields start as optional text.

### Bugs, worst first
**1. Repairing one field erases another field's repair, if that one's step is out of the change for now.**
- Input: an entry is {on: "01/05/2026", n: "x"}. A change makes `on` a date and `n` an integer. Ann
  repairs `on` to "2026-01-05". Root sends the steps without the first. Bob repairs `n` to 1, with no
  `repairs_revision`. Root puts the first step back, with `date_formats` ["DD/MM/YYYY"], and publishes.
- Right: `on` is "2026-01-05". NOTES.md says that a repair survives edits to the steps, is just not
  used while its step is gone, and that repairs of different values don't get in each other's way.
  Without Bob's repair, Ann's does come back with its step.
- Seen: Bob gets 200, and Ann's repair is gone for good. The trial has no findings, and "2026-05-01" is
  published. If the step comes back with no formats, the value needs repair again. Root erases an
  author's repair of her own draft in the same way, by giving up another of its values.

**2. Adding a default replaces the values that editors have already filled in.**
- Input: two entries have no `by`, and a change makes it required. Ann repairs the first to "Ann Lee".
  Root sends the step again with `default` "Staff", to cover the rest, and publishes.
- Right: "Ann Lee" and "Staff", or else a refusal such as `repair_in_use`. NOTES.md says that a repair
  survives edits to the steps, and rule 12 protects it from a step's options. README.md uses "options"
  only for a change of type, but no owner would want a fallback to beat what an editor typed, unseen.
- Seen: 200, a trial with no findings and no losses, and Ann's entry is published with "Staff".

**3. New options can undo a later step's repair, with no `repair_in_use`.**
- Input: an entry is {m: "TBC"}, and its type also has `on`. A change makes `m` an integer, makes `m`
  required, and makes `on` a date with ["DD/MM/YYYY"]. Ann repairs step 1 to 5. Another change makes
  `on` a date, and is published. Root sends the three steps again: the last without its formats, which
  no longer fit, and the first with the row {from: "TBC", to: 0}.
- Right: 409 `repair_in_use`, by rule 12 and README.md. The same request gets that if it leaves out the
  step for `on`.
- Seen: 200. The preview is {m: 0} with no repairs. It lists "TBC" as a loss, but not Ann's 5.

**4. A repair that gave a value can't be replaced as README.md says.**
- Input: an entry is {m: "about 1970"}, and a change makes `m` an integer. Ann repairs it to 1790 by
  mistake. She sends the repair again with 1970, and the latest `repairs_revision`, which is 1.
- Right: 200, and 1970. README.md says "To take the place of an earlier repair, send `repairs_revision`".
- Seen: 409 `no_such_finding`. She has to withdraw all of the item's repairs, other editors' too.

### For the owner to decide
Each was seen, and could hurt a user, but may be what's wanted.
- **Should a draft's repair go with it when it's published?** A draft's "01/05/2026" is repaired to
  "2026-01-05", and the step is then given ["DD/MM/YYYY"]. Its author publishes the draft unchanged. The
  entry has no repair, and becomes "2026-05-01" with no finding.
- **Should a repair follow its field through a rename?** With that repair on a live entry, root puts a
  rename of `on` to `day` first, and gives the step for `day` those formats. The preview is
  "2026-05-01", with no finding and no repair.
- **Is a repair that keeps a value an edit?** A row turns "Tech" into "tech", and Ann repairs one entry
  to stay "Tech". Its revision stays 1. Bob's draft from before becomes "tech", and once he clears what
  was set aside, he publishes over her choice with no `entry_changed`.
- **A separator that's a word cuts inside words,** since it's trimmed. " and " makes "Sandra and Bob"
  ["S", "ra", "Bob"], and "Alexander" ["Alex", "er"]. They're listed as losses, but one fingerprint
  accepts them with all the rest.
- **Both open questions in NOTES.md are as it says.** In the first, the older app's list is a 200 with
  no entries, so an app that ignores `unavailable` shows an empty site. In the second, removing an
  optional field turns an entry's 200 into 409, which the ticket's second "must hold" rules out.
- **A default can vanish,** as NOTES.md says. Once its field is optional again, an older draft is
  published over it with no warning.

### Tried, and found right
- 300 random histories of seven changes each, against a separate model of README.md, with every kind of
  step and option, and 3,600 repairs. It compared the trials' pages, the drafts and their values set
  aside, and 84,000 reads in every version, by id and in lists.
- Odd numbers, dates, text, repeated and misspelled keys, bad cursors, and strangers on the team's routes.
- Eight editors racing on one entry, four publications at once, 24 trials at once, and a repeated request.
- Six kills during or just after a publication of 30,000 entries, a second server on the same data, and
  a journal cut short, which is refused.
- 210 entries of 1 MiB, a list of 500,000 items, README.md's tour, and slow/full_size.py,
  slow/known_values.py and slow/removed_field.py.

## 2027-01-07, a second review, of 9aa4fac
Five more bugs. The code is as it was for the review above, whose findings aren't repeated here. Each
case was run on the built server, with the same people, and fields start as optional text.

### Bugs, worst first
**1. A repair passes to another change's new field of the same name.**
- Input: an entry is {title: "Emma"}. A change adds `code`, meant for an ISBN, and makes it required.
  Ann repairs the entry to "ISBN 978". Another change adds its own `code`, a shelf mark, and is
  published. The first change's steps now get 422 `name_taken`, so root sends: add `isbn`, make `isbn`
  required, make `code` required.
- Right: `code` needs repair, since nobody has given the entry a shelf mark. NOTES.md says that a repair
  is for one field, and never passes to another that takes that field's name.
- Seen: only `isbn` needs repair. Once it has one, the entry is published as {title: "Emma", isbn:
  "ISBN 978", code: "ISBN 978"}, with no finding for `code`.

**2. A value that an editor gave up is published after all, once its field is required.**
- Input: an entry is {on: "01/01/1900"}, a placeholder. A change makes `on` a date, and Ann repairs it to
  null. Root gives the step `date_formats` ["DD/MM/YYYY"], and her repair rightly holds, as a loss.
  Another change makes `on` required, and is published. Root sends the same step again, and publishes.
- Right: the value needs repair, as it does for a row with a null `to`. The step is still there and
  meets the same value, and NOTES.md and README.md say that its repairs beat every option.
- Seen: a trial with no findings, and "1900-01-01" is published. Putting `make_required` before the
  step, in the same change, also gives a preview with that date and no finding.

**3. Reading a large trial takes minutes.**
- Input: 99,000 entries of about 2 KB have an `on` such as "1 May 1900". A change makes it a date with
  ["DD/MM/YYYY", "D MMMM YYYY"], so each is a loss. Root reads every page with `limit=200`, the largest,
  as README.md says to do before accepting losses.
- Right: a few seconds. One trial of all the content takes about 0.4 s, and all the pages of the entries
  themselves took 4 s.
- Seen: 211 s for the 495 pages, since each takes as long as a whole trial. By README.md, an edit that
  changes a loss in that time means starting again. Its Limits give the time for one page only.

**4. An upgrade drops pending repairs of fields that were renamed or split.**
- Input: the program at e85e01e has an entry {m: "TBC", mins: "soon", name: "Cher", k: "?"}, and then
  publishes a rename of `mins` to `minutes`. An open change makes `m` and `minutes` integers, splits
  `name` and requires `family`, and renames `k` to `kk` and makes that an integer. Ann makes all four
  repairs, and the trial needs none. Today's program then opens that data.
- Right: all four are still in use. The tickets in fe4228b and 957c165 both say "Stored data must still
  open, with its pending repairs".
- Seen: only the repair of `m` is left, and the trial needs three again. The same repairs all survive
  if they were made by the program at 093f669, so this only matters if such early data still exists.

**5. Two lists ignore `limit` and `from`.**
- Input: `GET /members?limit=1` with 131 members, and `GET /changes?limit=1` with two open changes.
- Right: one item and a `next`. README.md says "A list takes `?limit=` and `?from=`", with no exception.
- Seen: 200 with all of them, and no `next`. Nothing is lost, so it may be README.md that should change.

### For the owner to decide
Each was seen, and could hurt a user, but may be what's wanted.
- **Should a default end other changes' repairs?** NOTES.md says that it doesn't. An entry has no `by`,
  and Ann repairs the `family` of its split to "Sarkisian". Another change gives `by` the default
  "Staff". Once both are published, an older app reads "Staff Sarkisian", and there was no finding.
- **Should `repair_in_use` cover a split's separator?** "Lee,Ann" is split at " ", and Ann repairs the
  required `family` to "Lee". Root changes the separator to ",". Her repair goes unused, and {given:
  "Lee", family: "Ann"} is published with no finding.
- **Should a full store still take corrections?** With 100,000 entries, starting a draft from one gets
  409 `too_much_content`, so no entry can be edited until another is withdrawn.
- **Should a value that's set aside name the field that its author knew?** A draft is {title: "old",
  headline: "new"}. One change renames `title` out of the way, renames `headline` to `title`, and removes
  that. "new" is set aside as version 1's `title`, which it never was.
- **Should there be a way back for an editor?** No route resets a password or enables an account, and a
  disabled editor's name gets 409 `taken`. Nobody else can publish their drafts.

### Tried, and found right
- Accounts: an administrator disabling themselves, `ADMIN_NAME` set to an editor's name, names that
  differ only in case, and a disabled editor's token.
- Pages: a trial and lists over eight types with names such as `a`, `a0` and `a_`, and pages of 900 KB
  entries and drafts that end early, by author and with unavailable entries. None skipped an item.
- A change's steps, with a null row, read and sent back unchanged, and read after a restart. An
  idempotency key used by two editors, and again after a restart. Odd values of `model_version`.
- 2,000 versions of a type with 200 fields, where version 1 is read in 0.3 s, and 200 types of 200 fields.
- A publication of 1,584,000 losses with 98 other changes open, which took 5 s. No public read waited
  over 0.2 s during it or its trial, and it was there after a restart.
- A publication that the disk has no room for, by a limit on file size. It gets 507, changes nothing,
  and goes through after a restart with room. A data folder that's reached through a link.
- Data from e85e01e and 093f669, apart from bug 4: drafts, values set aside, sessions and older reads.
