# Content Model Changes

This is an HTTP service for an editorial team that keeps outgrowing the shape of its content. The team
stores articles, authors and events as **entries** with typed fields, and its editors work on **drafts**
of them. The **model** says which fields each type of entry has. The service lets the team change that
model without losing a value by accident, and without breaking the apps that read it.

Changing the model takes four stages.
1. An administrator drafts a **change**, which is a list of **steps** such as rename and split.
2. The change's **trial** converts every **item**, meaning every live entry and draft, and saves nothing.
   Wherever a step has trouble with an item, the trial lists a **finding**. That's either a **loss**, where
   a value would be discarded or altered for good, or a value that **needs repair**, because the step has
   no result for it.
3. Editors answer findings with **repairs**. A repair says what the field is to get instead.
4. The administrator accepts any losses and **publishes** the change. That switches the model and all of
   the content in one transaction, and gives the model a new version number.

An **older app** is one that asks for an earlier version. It goes on reading the shape that it knows,
wherever the steps can be undone, and without any optional field that's been removed.

## Running it
Build the server and start it from the project's top folder.

    stet build
    ADMIN_NAME=root ADMIN_PASSWORD='a long passphrase' tmp/main

It listens on `HOST`:`PORT` (127.0.0.1:8080) and keeps its data in `DATA` (data/). The administrator
is added the first time that their name is set.

## An example
This takes one entry through three changes. Run it in a second terminal, on a server that has no data
yet. It needs curl 7.82 or later, and Python.

```sh
get() { python3 -c "import json, sys; print(json.load(sys.stdin)['$1'])"; }
TOKEN=$(curl -s 127.0.0.1:8080/login --json '{"name":"root","password":"a long passphrase"}' | get token)
api() { curl -s -w '\n' "127.0.0.1:8080$1" -H "Authorization: Bearer $TOKEN" ${2:+--json} ${2:+"$2"}; }

# The first change creates a type.
C=$(api /changes '{"steps":{"author":[{"op":"add","field":"name","kind":"text"},
  {"op":"add","field":"born","kind":"text"}, {"op":"add","field":"fax","kind":"text"}]}}' | get id)
api /changes/$C/publish '{"revision":1}'

# Write an entry, and publish it.
D=$(api /drafts '{"content_type":"author","model_version":1,
  "fields":{"name":"Ann Lee","born":"about 1970","fax":"555"}}' | get id)
E=/entries/author/$(api /drafts/$D/publish '{"revision":1}' | get id)

# Outgrow the model. The trial finds that "about 1970" needs repair.
C=$(api /changes '{"steps":{"author":[{"op":"change_type","field":"born","to":"integer"},
  {"op":"split","field":"name","separator":" ","first":"given","second":"family"}]}}' | get id)
api /changes/$C/trial
api /changes/$C/repairs '{"revision":1,"item":"'$E'","item_revision":1,
  "step":0,"saw":"about 1970","value":1970}'
api /changes/$C/publish '{"revision":1}'
api $E                    # born 1970, given "Ann", family "Lee"
api "$E?model_version=1"  # born "1970", name "Ann Lee"

# A loss is refused until it's accepted.
C=$(api /changes '{"steps":{"author":[{"op":"remove","field":"fax"}]}}' | get id)
api /changes/$C/publish '{"revision":1}'  # losses_not_accepted
LOSSES=$(api /changes/$C/trial | get losses_fingerprint)
api /changes/$C/publish '{"revision":1,"accept_losses":"'$LOSSES'"}'
api "$E?model_version=1"  # born "1970", name "Ann Lee", and no fax
```

## Steps
A field's kind is `text`, `integer`, `boolean`, `date` ("2027-03-01") or `text_list`. Each step has
an `op` and a `field`. A change's steps for each type are taken in order, and numbered from 0.

| `op` | Also takes | What it does to a value | For an older app |
|-|-|-|-|
| `add` | `kind` | Nothing. The field is optional, and an unknown type is created | It's left out |
| `rename` | `to` | Moves it | It's moved back |
| `split` | `separator`, `first`, `second` | Cuts it at the first separator. Unless that leaves text on both sides, `first` gets it all | The parts are joined |
| `change_type` | `to`, and any options below | Converts it. That's a loss if it doesn't convert back ("07" to 7), and needs repair if it can't be done | It's converted back, if that's exact |
| `make_required` | `default`, if you like | A live entry with no value gets the default, or needs repair. Drafts are left alone | No change |
| `make_optional` | | Nothing | An entry with no value is unavailable |
| `remove` | | Loses it | An optional field is left out, and a split's other part is shown alone. A field that's required at this step gives 410, if the app's version had it |

Whether a removal gives 410 goes by whether the field is required at that step, even if the same change
has just made it optional or required. A version in which a removed field was still required never gets
an entry without it. If the field was made optional before its removal, every entry is unavailable to
that version.

A `change_type` can take **options**, which say how its values are read, as in
`{"op":"change_type","field":"on","to":"date","date_formats":["D MMMM YYYY"],"values":[{"from":"TBC","to":null}]}`.

| Option | For | What it does to a value | For an older app |
|-|-|-|-|
| `date_formats`: one or more of "YYYY-MM-DD", "D MMMM YYYY", "MMMM D, YYYY", "DD/MM/YYYY" and "MM/DD/YYYY" | `text` to `date` | Reads it by each format, and always by "YYYY-MM-DD". A day or a month's number has one or two digits, a year has four, and MMMM is a full English name in any case. Surrounding whitespace is ignored. It needs repair unless the formats give exactly one real date | It's written in the first format, as "1 May 2026" or "01/05/2026" |
| `separator`: 1 to 64 bytes | `text` to `text_list` | Cuts it at each separator. One with whitespace at both ends, such as " and ", is matched whole. Any other is trimmed, so ", " also cuts "a,b", and **"and" without both of its spaces cuts inside words.** Items are trimmed, and empty ones dropped. It needs repair if none is left | It's joined by the whole separator. A list that wouldn't be cut into the same items is unavailable |
| `values`: **rows** of `{from, to}` | Any kinds, even the same one | One that equals a `from` becomes its `to`, and isn't converted further. That's always a loss. A null `to` gives it up, but needs repair in a live entry whose field is required | The rows are ignored |

With formats or a separator, a value that isn't written back as the very same text is a loss. An
option on the wrong kinds, a repeated `from` or a row's value of the wrong kind gets 422. An unknown
format, an empty option or a row that lacks `from` or `to` gets 400.

## Repairs
A repair names a step and the value that its editor saw there. It belongs to its change, and takes effect
only when that's published. It's **in use** while its step is in the change and meets that value. An
item's preview lists only the repairs that are in use, but the others are kept, even when another repair
of the item is saved.

Steps that differ only in their options count as **equal**, and a `default` is one of its step's options.
So a step's repairs stay in use when its options are added, changed or dropped, and they beat every
option. Options that would take a later step's repair out of use get 409 `repair_in_use`, with that item
in `field`.

If a step meets the value that a repair was made for, and the repair no longer fits the field, that
value needs repair, whatever the options would give. That happens to a null once the field is required,
or to a value once the field's kind has changed. The repair is kept, and is used if it fits again.

Sending the same `step` and `saw` again replaces a repair, even with no finding, so long as the step
meets that value. The new value may be null where the field allows it. A repair that replaces another, in
use or not, or leaves another unused, gets 409 unless it names the latest `repairs_revision`. If the
earlier repair gave a draft a value, anyone but the draft's author gets 403 for replacing it, even an
administrator.

Editing a field ends the repairs that come from it. When a publication uses a repair or a row on an
item's field, other changes' repairs that come from that field end in the same way.

## Routes
Bodies are JSON, and `?` marks what may be left out. An error has a code in `error`, a `message`,
and often a `field`. A list takes `?limit=` and `?from=`, which is the last page's `next`, but the
members and the changes come all at once. A `revision`, an `item_revision` or a `repairs_revision` is the
one that you last read, and gets 409 `stale_revision` unless it's the latest.

Anyone may read the published model and entries. The other routes need a token from `POST /login`.
Everyone on the team may read every draft and change.

| Anyone | |
|-|-|
| `GET /model`, `/entries/:type`, `/entries/:type/:id` | Each takes `?model_version=`. An entry that doesn't fit that version gets 409, or in a list has its id under `unavailable` |
| `POST /login` `{name, password}` | Returns a bearer `token` |
| `GET /healthz` | Says that the server is up |

| Editors and administrators | |
|-|-|
| `POST /drafts` `{content_type, model_version, fields}` | Starts a new entry |
| `POST /entries/:type/:id/drafts` | Starts a draft from a live entry |
| `GET /drafts?author=`, `/drafts/:id` | A draft shows its `missing` fields, and its values that were `set_aside` |
| `PUT /drafts/:id` `{revision, model_version, fields, clear_set_aside?}` | Replaces the fields. Only for its author |
| `POST /drafts/:id/publish` `{revision, replaces_revision?}` | Only for its author. If the entry has changed meanwhile, name its new revision |
| `DELETE /drafts/:id?revision=` | For its author or an administrator |
| `DELETE /entries/:type/:id?revision=` | Withdraws an entry |
| `GET /changes`, `/changes/:id` | The open changes, and the model that one leads to. A change's `repairs_revision` starts at 0, and rises whenever one of its items' does |
| `GET /changes/:id/trial?only=` | Counts, and a list of items, each with its `item_revision` and its findings. `only` is `needs_repair` or `loss`. A later page has no `losses_fingerprint` if the losses have changed since the first, so start again |
| `GET /changes/:id/values?type=&step=&only=` | The change's `revision`, and the trial's findings at that step in `groups`, each with a `value`, `trouble`, `becomes` and `count`. The largest come first, and ties are in the trial's order |
| `GET /changes/:id/preview?item=` | One item as it would be, with its `item_revision` and `repairs_revision`. `item` is its path, as in the trial |
| `POST /changes/:id/repairs` `{revision, item, item_revision, step, saw?, value, repairs_revision?}` | Answers the finding with that `step`, whose value is `saw`. `revision` is the change's, and `item_revision` is the entry's or draft's own. A null `value` gives it up, which is a loss. To replace an earlier repair, or leave one unused, send `repairs_revision` |
| `DELETE /changes/:id/repairs?item=&repairs_revision=` | Withdraws an item's repairs. A draft's are only for its author |
| `GET /members`, `POST /logout`, `POST /password` `{old_password, password}` | List the team, end this session, and change your password |

| Administrators | |
|-|-|
| `POST /changes` `{steps}` | Drafts a change. `steps` has a list for each type that changes |
| `PUT /changes/:id` `{revision, steps}` | Replaces its steps |
| `DELETE /changes/:id?revision=&repairs_revision=` | Abandons a change and its repairs, even if it's outdated. Both numbers are the change's |
| `POST /changes/:id/publish` `{revision, accept_losses?}` | `accept_losses` is the trial's `losses_fingerprint`. It accepts exactly that trial's losses, on all of its pages, so read them and send the last page's |
| `POST /members` `{name, password}`, `DELETE /members/:id` | Adds or disables an editor |

## Limits
- There can be 100,000 entries and drafts together. At that point no draft can be started, even to
  correct an entry.
- There can be 200 types, 200 fields in a type, 100 open changes, and 500 steps for a type in one change.
- A draft is sent in up to 1 MiB, a repair in 2 MiB, and a change in 64 KiB. A step's rows count toward
  that, and about 2,000 short ones fit.
- Only requests have a limit on their size, so repairs and defaults can take an entry past 1 MiB. It can
  still be read and converted, and a draft of it can be started and published as it is. But a save sends
  all of the fields, so it gets 413 until they're shortened to fit.
- Other writes wait while a change is edited, published or abandoned, which has a minute of CPU time.
- Content is kept in memory as well as on disk, and a publication needs far more memory than its trial.
  Without enough, it gets 503 or 507 and changes nothing. For 200 MB of content, `STET_MEMORY=1400M` was
  enough, and 1000M wasn't.

## Known faults
1. **A repair can pass to another change's new field of the same name.** Say that two open changes each
   add a field `code`. The first also makes it required, and an editor repairs an entry. If the second is
   published first, and the first still makes `code` required, that repair fills the second's field, and
   is published with no finding. To avoid that, withdraw the repairs of the field that yours was adding.
2. **A repair can move from the second of two equal steps to the first.** Say that a change has two equal
   steps for one field, and the second is repaired. If an equal step for another field of that name is
   then put first, the repair moves to the first of the two. It goes unused if that step meets another
   value. After such an edit, withdraw the item's repairs and make them again.
3. **A repair in older data can move to an earlier step.** Up to commit f90e5c0, a default made a step
   a different one. If a change from then makes the very same field required twice, the first time with
   a default, a repair of the second step now answers the first. The second may then ask for another.
4. **The earliest data's pending repairs of renamed or split fields aren't used.** The program at commit
   e85e01e didn't save which field a repair was for, so those repairs have to be made again. Data from
   093f669 on is fine.
5. **Reading all of a large trial takes minutes,** since each page takes as long as a whole trial. The
   495 pages of 99,000 losses took 211 s. `GET /changes/:id/values` is shorter where values repeat.
6. **`GET /members` and `GET /changes` ignore `limit` and `from`,** and return everything at once.

## Speed
Each of these scripts fills a server with 100,000 items, checks its answers and prints its times. Give it
the program, as in `slow/full_size.py tmp/main`.

| Script in slow/ | What it measured |
|-|-|
| full_size.py | With items of 2 KB, a publication took under 2 s, or 7 s with 500 steps. The server peaked at 0.9 GB |
| known_values.py | With 2,000 rows, a page of groups or a trial took under a second. A publication that also ended a repair of each entry took 4 s |
| many_repairs.py | With a repair for each entry, giving their step a default took under a second |
| removed_field.py | An older app read all the pages of short entries in under a second, both before and after an optional field was removed |
| abandon.py | Abandoning a change with a repair for each item took about a second |

## How sure it is
`stet prove --thorough` checks the proofs, and `stet test --thorough --scripts` runs the tests. The
numbers below are those of the rules in NOTES.md.

### What is proved
These hold for every input. Every proof takes the store's word for what its tables do, and covers the
calls that return. None of them is about HTTP, sign-in or the disk, and they rest on some parts that are
only tested, which are listed further down.

- **Content fits the model (1).** In a new store and after every write, by any route, each entry
  satisfies the published model, and each draft has only its type's fields and kinds.
- **A conversion accounts for every value (2, 3).** At each step, a value is carried over with nothing
  lost, or is quoted in a finding, or is replaced by a repair that matches that step and value.
  No other field changes, and a draft gets no default. A value that converts exactly is listed only if
  it has a row, or a repair that gives it up or no longer fits.
- **A date is never guessed (10).** If a step's formats give two dates for a text that has no row or
  repair, the step gives it no value and asks for a repair.
- **A step's repairs beat its own options and its default (12).** If a repair matches the step and the
  value that it meets, or the lack of one, the repair decides what the field gets. If that doesn't fit,
  the field is left empty and needs repair. No repair matches two steps of one change at once.
- **Saving a repair removes no other (15).** Any route that saves one leaves the item a repair for each
  step and value that had one, in use or not. Today's route changes only the one for the step and value
  that were sent, and only if it was given the latest `repairs_revision`.
- **A repair ends when its field is edited (2, 6).** Editing a field of an entry or a draft, by any
  route, ends the repairs that come from that field in every open change. So does publishing a change
  that used a repair or a row on the field.
- **A trial misses nothing (2).** It converts each entry and draft whose type has steps, once, from
  its own fields and repairs. Its counts are right, and its fingerprint is of exactly its losses,
  so two lists of losses could share one only by a collision in SHA-256.
- **A publication saves what was tried (2, 3, 4).** Any route that adds a version of the model
  saves, in the same write, each item's own conversion by an open change's steps. None of them
  needs repair, and no other entry or draft is added, changed or removed. A draft keeps its author,
  and has each value from its findings set aside. If there are losses, the route has to name the
  fingerprint of exactly those.
- **An older app gets its own shape (5, 11).** An entry that's asked for by id satisfies the version
  that was named. Each step is undone, and the app's fields lose no value on the way back. The entry is
  refused only if a required value is missing, or a value can't be converted back exactly. A date with
  `date_formats` is written back even if that text could be read in two ways. An entry that was
  converted with no finding or repair comes back exactly as it was, provided that no step has a default.
- **Only removing a required field gives 410 (13, 14).** It goes by whether the field is required at
  that step. Where no field has been added since an app's version, such a removal always gives it 410.
  Without a 410, an app may still be refused every entry (see Steps). Undoing a removal gives that field
  no value, and changes no other.
- **No edit is replaced unseen (6).** Outside a model's publication, editing an entry, a draft, a
  change or an item's repairs raises its revision by one, by any route. A draft stays tied to the entry
  and revision that it began from. On today's routes, you have to name the latest revision to save or
  publish a draft, replace or withdraw an entry, replace a change's steps or withdraw repairs. Two
  things are let off: editing a field ends its repairs even if its editor hasn't seen them, and
  publishing a change uses its latest repairs without naming them.
- **Nothing is repaired, discarded or abandoned unseen (8, 9).** Any route that adds a repair or
  removes a draft has to name that item's latest revision. Any that removes a change without
  publishing it has to name its latest `revision` and `repairs_revision`.
- **Drafts stay their authors', and stay private (7).** Outside a conversion, only its author writes a
  draft, though an administrator may discard it. Published versions are never altered. What `GET /model`
  and the two `GET /entries` routes reply, or refuse with, doesn't depend on any draft, open change or
  repair. That leaves out timing, and entries' ids, which are in the order that they were made.

### What is checked as the server runs
- Before any write is saved, the store checks that only an administrator changes the model, that only the
  team changes content, and that only its author gives a draft values in a repair, or replaces a repair
  that did. It also checks rules 1, 8, 9 and 15, that an edit ends its field's repairs, and that a
  conversion adds and removes no entry or draft.
- On every repair, the route checks that the item's repairs that were in use still are, unless the sender
  has seen them.
- When a step's options are edited, the route checks that they leave in use each repair that the earlier
  ones would, as far as those still fit their fields. Equal steps are paired with the earlier ones in order.
- On every read of an older shape, the route checks that the entry satisfies that shape.

### What is only tested
- **Steps.** Tests cover which values a kind accepts, what shape a step leads to, what a value converts
  to, and whether a finding is a loss or needs repair. They cover what each date format reads and writes,
  and that the trial passes on a step's refusal to guess a date. They also check that a separator with
  whitespace at both ends never cuts inside a word (16).
- **Repairs.** Tests check that a repair stays with its own field and step as the steps are edited (see
  Known faults), and that nothing else ends it. They cover which parts of a step are its options, what
  fits a field, and that new options don't undo a later step's repair (12).
- **Trials.** Tests check that the pages show every finding, that the last page's fingerprint covers only
  what they showed, and that the groups of values are right.
- **Publications.** Tests check that a publication goes ahead when it should, and that it's all or nothing
  through crashes and power failures (4).
- **Older apps.** Tests cover gathering the steps since a version, making a page of entries, and the 410
  where a field has been added since. They check that a later field of the same name never stands in for a
  removed one (13), and that the other fields read as they did before (14).
- **Revisions.** Tests check that the revisions and the fingerprint that a route names come from its
  request, and that replies show the right ones. They check that a change's `repairs_revision` rises just
  when an item's does, that a good edit or repair is saved as it was sent, and that racing edits are refused
  and not lost.
- **Access.** Tests cover who may call each route, and check that no route lets a stranger tell that
  there's a draft, a change or a repair (7).
- **Whole runs.** Generated runs of edits and model changes are compared with a plain model, in every
  version of an entry, and so are runs of repairs and edited steps.
- **Older data.** `slow/upgrade.py tmp/main` checks that data from commit f90e5c0 opens with its pending
  repairs. Like the other scripts in slow/, it's run by hand.
