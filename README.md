# Content Model Changes

An HTTP service for structured content, whose model is itself drafted, tried against real material
and published along with its conversions.

An administrator drafts a **change**, which is a list of steps such as rename and split. Its
**trial** converts every live entry and draft without saving, and lists what needs repair and what
would be lost. **Publishing** it switches the model and the content in one transaction. Older apps
go on reading the shape that they know, wherever the steps can be undone, and without any optional
field that's been removed.

## Running it

    stet build
    ADMIN_NAME=root ADMIN_PASSWORD='a long passphrase' tmp/main

It listens on `HOST`:`PORT` (127.0.0.1:8080) and keeps its data in `DATA` (data/). The administrator
is added the first time that their name is set.

## A tour
This needs curl and Python.

```sh
get() { python3 -c "import json, sys; print(json.load(sys.stdin)['$1'])"; }
TOKEN=$(curl -s 127.0.0.1:8080/login --json '{"name":"root","password":"a long passphrase"}' | get token)
api() { curl -s -w '\n' "127.0.0.1:8080$1" -H "Authorization: Bearer $TOKEN" ${2:+--json} ${2:+"$2"}; }

# The first change creates a type.
C=$(api /changes '{"steps":{"author":[{"op":"add","field":"name","kind":"text"},
  {"op":"add","field":"born","kind":"text"}, {"op":"add","field":"fax","kind":"text"}]}}' | get id)
api /changes/$C/publish '{"revision":1}'

# Write an entry, and publish it.
D=$(api /drafts '{"content_type":"author","model_version":1,
  "fields":{"name":"Ann Lee","born":"about 1970","fax":"555"}}' | get id)
E=/entries/author/$(api /drafts/$D/publish '{"revision":1}' | get id)

# Outgrow the model. The trial finds that "about 1970" needs repair.
C=$(api /changes '{"steps":{"author":[{"op":"change_type","field":"born","to":"integer"},
  {"op":"split","field":"name","separator":" ","first":"given","second":"family"}]}}' | get id)
api /changes/$C/trial
api /changes/$C/repairs '{"revision":1,"item":"'$E'","item_revision":1,
  "step":0,"saw":"about 1970","value":1970}'
api /changes/$C/publish '{"revision":1}'
api $E                    # born 1970, given "Ann", family "Lee"
api "$E?model_version=1"  # born "1970", name "Ann Lee"

# A loss is refused until it's accepted.
C=$(api /changes '{"steps":{"author":[{"op":"remove","field":"fax"}]}}' | get id)
api /changes/$C/publish '{"revision":1}'  # losses_not_accepted
LOSSES=$(api /changes/$C/trial | get losses_fingerprint)
api /changes/$C/publish '{"revision":1,"accept_losses":"'$LOSSES'"}'
api "$E?model_version=1"  # born "1970", name "Ann Lee", and no fax
```

## Steps
A field's kind is `text`, `integer`, `boolean`, `date` ("2027-03-01") or `text_list`. Each step has
an `op` and a `field`.

| `op` | Also takes | What it does to a value | For an older app |
|-|-|-|-|
| `add` | `kind` | Nothing. The field is optional, and an unknown type is created | It's left out |
| `rename` | `to` | Moves it | It's moved back |
| `split` | `separator`, `first`, `second` | Cuts it at the first separator. Unless that leaves text on both sides, `first` gets it all | The parts are joined |
| `change_type` | `to`, and any options below | Converts it. That's a loss if it doesn't convert back ("07" to 7), and needs repair if it can't be done | It's converted back, if that's exact |
| `make_required` | `default`, if you like | A live entry with no value gets the default, or needs repair. Drafts are left alone | No change |
| `make_optional` | | Nothing | An entry with no value is unavailable |
| `remove` | | Loses it | An optional field is left out, and a split's other part is shown alone. A field that's required at this step gives 410, if the app's version had it |

A version in which a removed field was still required never gets an entry without it. If the field
was made optional before its removal, every entry is unavailable to that version.

A `change_type` can say how its values are read, as in
`{"op":"change_type","field":"on","to":"date","date_formats":["D MMMM YYYY"],"values":[{"from":"TBC","to":null}]}`.

| Option | For | What it does to a value | For an older app |
|-|-|-|-|
| `date_formats`: one or more of "YYYY-MM-DD", "D MMMM YYYY", "MMMM D, YYYY", "DD/MM/YYYY" and "MM/DD/YYYY" | `text` to `date` | Reads it by each format, and always by "YYYY-MM-DD". A day or a month's number has one or two digits, a year has four, and MMMM is a full English name in any case. Surrounding whitespace is ignored. It needs repair unless the formats give exactly one real date | It's written in the first format, as "1 May 2026" or "01/05/2026" |
| `separator`: 1 to 64 bytes | `text` to `text_list` | Cuts it at each separator. One with whitespace at both ends, such as " and ", is matched whole. Any other is trimmed, so ", " also cuts "a,b", and **"and" without both of its spaces cuts inside words.** Items are trimmed, and empty ones dropped. It needs repair if none is left | It's joined by the whole separator. A list that wouldn't be cut into the same items is unavailable |
| `values`: rows of `{from, to}` | Any kinds, even the same one | One that equals a `from` becomes its `to`, and isn't converted further. That's always a loss. A null `to` gives it up, but needs repair in a live entry whose field is required | The rows are ignored |

With formats or a separator, a value that isn't written back as the very same text is a loss. An
option on the wrong kinds, a repeated `from` or a row's value of the wrong kind gets 422. An unknown
format, an empty option or a row that lacks `from` or `to` gets 400.

## Repairs
A `default` counts as one of its step's options. A step's repairs stay in use when its options are
added, changed or dropped, and beat every option. Options that would take a later step's repair out of
use get 409 `repair_in_use`, with that item in `field`.

If a step meets the value that a repair was made for, and the repair no longer fits the field, that
value needs repair, whatever the options would give. That happens to a null once the field is required,
or to a value once the field's kind has changed. The repair is kept, and is used if it fits again.

Sending the same `step` and `saw` again replaces a repair, even with no finding, so long as the step
meets that value. The new value may be null where the field allows it. Replacing any repair, in use or
not, needs the latest `repairs_revision`. If the repair gave a draft a value, anyone but the draft's
author gets 403, even an administrator.

Saving a repair keeps all of the item's others. That includes any that aren't in use, as when their
step is out of the change or meets another value. The preview lists only those that are in use.

When a publication uses a repair or a row on an item's field, other changes' repairs that come from
that field end, as after an edit.

## Routes
Bodies are JSON, and `?` marks what may be left out. An error has a code in `error`, a `message`,
and often a `field`. A list takes `?limit=` and `?from=`, which is the last page's `next`, but the
members and the changes come all at once. A `revision`, an `item_revision` or a `repairs_revision` is the
one that you last read, and gets 409 `stale_revision` unless it's the latest.

| Anyone | |
|-|-|
| `GET /model`, `/entries/:type`, `/entries/:type/:id` | Each takes `?model_version=`. An entry that doesn't fit that version gets 409, or in a list has its id under `unavailable` |
| `POST /login` `{name, password}` | Returns a bearer `token` |
| `GET /healthz` | |

| Editors and administrators | |
|-|-|
| `POST /drafts` `{content_type, model_version, fields}` | Starts a new entry |
| `POST /entries/:type/:id/drafts` | Starts a draft from a live entry |
| `GET /drafts?author=`, `/drafts/:id` | A draft shows its `missing` fields, and its values that were `set_aside` |
| `PUT /drafts/:id` `{revision, model_version, fields, clear_set_aside?}` | Replaces the fields. Only for its author |
| `POST /drafts/:id/publish` `{revision, replaces_revision?}` | Only for its author. If the entry has changed meanwhile, name its new revision |
| `DELETE /drafts/:id?revision=` | For its author or an administrator |
| `DELETE /entries/:type/:id?revision=` | Withdraws an entry |
| `GET /changes`, `/changes/:id` | The open changes, and the model that one leads to. A change's `repairs_revision` starts at 0, and rises whenever one of its items' does |
| `GET /changes/:id/trial?only=` | Counts, and a list of items, each with its `item_revision` and its findings. `only` is `needs_repair` or `loss`. A later page has no `losses_fingerprint` if the losses have changed since the first, so start again |
| `GET /changes/:id/values?type=&step=&only=` | The change's `revision`, and the trial's findings at that step in `groups`, each with a `value`, `trouble`, `becomes` and `count`. The largest come first, and ties are in the trial's order |
| `GET /changes/:id/preview?item=` | One item as it would be, with its `item_revision` and `repairs_revision`. `item` is its path, as in the trial |
| `POST /changes/:id/repairs` `{revision, item, item_revision, step, saw?, value, repairs_revision?}` | Answers the finding with that `step`, whose value is `saw`. `revision` is the change's, and `item_revision` is the entry's or draft's own. A null `value` gives it up, which is a loss. To replace an earlier repair, or leave one unused, send `repairs_revision` |
| `DELETE /changes/:id/repairs?item=&repairs_revision=` | Withdraws an item's repairs. A draft's are only for its author |
| `GET /members`, `POST /logout`, `POST /password` `{old_password, password}` | |

| Administrators | |
|-|-|
| `POST /changes` `{steps}` | `steps` has a list for each type that changes |
| `PUT /changes/:id` `{revision, steps}` | |
| `DELETE /changes/:id?revision=&repairs_revision=` | Abandons a change and its repairs, even if it's outdated. Both numbers are the change's |
| `POST /changes/:id/publish` `{revision, accept_losses?}` | `accept_losses` is the trial's `losses_fingerprint`. It accepts exactly that trial's losses, on all of its pages, so read them and send the last page's |
| `POST /members` `{name, password}`, `DELETE /members/:id` | Adds or disables an editor |

## Limits
There can be 100,000 entries and drafts together, 200 types, 200 fields in a type, 100 open changes,
and 500 steps for a type in one change. A draft is sent in up to 1 MiB, and a change in 64 KiB.

Only requests have a limit on their size. A repair is sent in up to 2 MiB, so repairs and defaults
can take an entry past 1 MiB. It can still be read and converted, and a draft of it can be started and
published as it is. But a save sends all of the fields, so it gets 413 until they're shortened to fit.

Content is kept in memory as well as on disk. Other writes wait while a change is edited, published
or abandoned, which has a minute of CPU time. With 100,000 items of 2 KB, a publication took 4 s (15 s
with 500 steps), and the server peaked at 0.9 GB. `slow/full_size.py tmp/main` measures that, and
`slow/abandon.py tmp/main` abandons a change that has a repair for every item.

Rows count toward a change's 64 KiB, which holds about 2,000 short ones. With that many, and 100,000
entries, a page of groups or a trial took under a second. A publication that also ended a repair of
each entry took 4 s. `slow/known_values.py tmp/main` measures those.

With a repair for each of 100,000 entries, giving their step a default took under a second.
`slow/many_repairs.py tmp/main` measures that.

After an optional field was removed from 100,000 short entries, an older app read all of their pages
in under a second, as it did before. `slow/removed_field.py tmp/main` checks and times that.

A publication needs far more memory than its trial. Without enough, it gets 503 or 507 and changes
nothing. For those 200 MB of content, `STET_MEMORY=1400M` was enough, and 1000M wasn't.

These faults are known. REVIEWS.md has an example of each of the first four, in its second review.
- **A repair can pass to another change's new field of the same name,** and be published there with no
  finding. That takes two open changes that add the same name. If the other is published first, withdraw
  the repairs of the field that yours was adding.
- **Reading all of a large trial takes minutes,** since each page takes as long as a whole trial. The
  495 pages of 99,000 losses took 211 s. `GET /changes/:id/values` is shorter where values repeat.
- **The earliest data's pending repairs of renamed or split fields aren't used,** and have to be made
  again. That's data from commit e85e01e. Data from 093f669 on is fine.
- **`GET /members` and `GET /changes` ignore `limit` and `from`.**
- **A repair from before a default was an option can move to an earlier step.** That takes a change that
  makes the very same field required twice, the first time with a default. A repair of the second step now
  answers the first, and the second may ask for another. `slow/upgrade.py tmp/main` checks that other
  repairs from then still work.

## How sure it is
The numbers are those of the rules in NOTES.md. Every proof takes the store's word for what its
tables do, and covers the calls that return. None of them is about HTTP, sign-in or the disk.

A finding is a loss or a needed repair that a trial lists, and a row is one of a step's `values`.
The proofs say how a repair is used, when it must end, and that saving another doesn't remove it. It's
only tested that a repair stays with its own field and step (see Limits), and that nothing else ends it.

**Proved,** for every input:
- **Content fits the model (1).** In a new store and after every write, by any route, each entry
  satisfies the published model, and each draft has only its type's fields and kinds. Which values
  a kind accepts, and what shape a step leads to, are only tested.
- **A conversion accounts for every value (2, 3).** At each step, a value is carried over with nothing
  lost, or is quoted in a finding, or is replaced by a repair that was made for that step and value.
  No other field changes, and a draft gets no default. A value that converts exactly is listed only if
  it has a row, or a repair that gives it up or no longer fits. What a value converts to, and whether a finding is a loss or
  needs repair, are only tested.
- **A date is never guessed (10).** If a step's formats give two dates for a text that has no row or
  repair, the step gives it no value and asks for a repair. What each format reads and writes is only
  tested, and so is that the trial passes that answer on.
- **A step's repairs beat its options and its default (12).** If it meets a value, or the lack of one,
  that has a repair, either the repair decides what the field gets, or it doesn't fit, and the field is
  left empty and needs repair. That doesn't cover later steps' repairs. Which parts of a step are its
  options, and what fits a field, are only tested.
- **Saving a repair removes no other (15).** Any route that saves one leaves the item a repair for each
  step and value that had one, in use or not. Today's route changes only the one for the step and value
  that were sent, and only if it was given the latest `repairs_revision`. That a good replacement is
  accepted is only tested.
- **A repair ends when its field is edited (2, 6).** Editing a field of an entry or a draft, by any
  route, ends the repairs that come from that field in every open change. So does publishing a change
  that used a repair or a row on the field.
- **A trial misses nothing (2).** It converts each entry and draft whose type has steps, once, from
  its own fields and repairs. Its counts are right, and its fingerprint is of exactly its losses,
  so two lists of losses could share one only by a collision in SHA-256. That the report's pages
  show every finding, and that the last page's fingerprint covers only what they showed, are only
  tested. So are the groups of values.
- **A publication saves what was tried (2, 3, 4).** Any route that adds a version of the model
  saves, in the same write, each item's own conversion by an open change's steps. None of them
  needs repair, and no other entry or draft is added, changed or removed. A draft keeps its author,
  and has each value from its findings set aside. If there are losses, the route was given the
  fingerprint of exactly those. That it took this from the request is only tested, by sending a lossy
  change to every route. That a publication goes ahead when it should is only tested.
- **An older app gets its own shape (5, 11).** An entry that's asked for by id satisfies the version
  that was named. Each step is undone, and the app's fields lose no value on the way back. The entry is
  refused only if a required value is missing, or a value can't be converted back exactly. A date with
  `date_formats` is written back even if that text could be read in two ways. An entry that was
  converted with no finding or repair comes back exactly as it was, provided that no step has a default.
  Gathering the steps since a version, and making a page of entries, are only tested.
- **Only removing a required field gives 410 (13, 14).** It goes by whether the field is required at
  that step. Such a removal always gives 410 to the apps that had the field, though that's proved only
  where no field has been added since. Without a 410, an app may still be refused every entry (see Steps).
  Undoing a removal gives that field no value, and changes no other. It's only tested that a later field
  of the same name never stands in for a removed one, and that the other fields read as they did before.
- **No edit is replaced unseen (6).** Outside a model's publication, editing an entry, a draft, a
  change or an item's repairs raises its revision by one, by any route. A draft stays tied to the entry
  and revision that it began from. You have to name the latest revision to save or publish a draft,
  replace or withdraw an entry, replace a change's steps or withdraw repairs. That's proved of today's
  routes, and not of any that's added. That a good edit is accepted and saved as it was sent is only
  tested. Editing a field ends its repairs even if its editor hasn't seen them, and publishing a change
  uses its latest repairs without naming them.
- **Nothing is repaired, discarded or abandoned unseen (8, 9).** Any route that adds a repair or
  removes a draft was given that item's latest revision. Any that removes a change without publishing
  it was given its latest `revision` and `repairs_revision`. That a route takes those numbers from
  the request, that replies show the right ones, and that a change's `repairs_revision` rises just when
  an item's does, are only tested.
- **Who writes and who sees (7).** Outside a conversion, only its author writes a draft, though an
  administrator may discard it. Published versions are never altered. What `GET /model` and the two
  `GET /entries` routes reply, or refuse with, doesn't depend on any draft, open change or repair.
  That leaves out timing, and entries' ids, which are in the order that they were made.

**Checked at run time:**
- Before any write is saved: only an administrator changes the model, only the team changes content,
  and only its author gives a draft values in a repair, or replaces a repair that did. Rules 1, 8, 9 and
  15 are checked there too, and so is that an edit ends its field's repairs, and that a conversion adds
  and removes no entry or draft.
- On every repair: the item's repairs that were in use still are, unless the sender has seen them.
- When a step's options are edited: they leave in use each repair that the earlier ones would, as far
  as those still fit their fields. Equal steps are paired with the earlier ones in order.
- On every read: an entry in an older shape satisfies that shape.

**Only tested,** besides what's named above: that a publication is all or nothing through crashes
and power failures, that racing edits are refused and not lost, who may call each route, that no
route lets a stranger tell that there's a draft, a change or a repair, and that a separator with
whitespace at both ends never cuts inside a word (16). Generated runs of edits and model changes are
compared with a plain model, in every version of an entry, and so are runs of repairs and edited steps.
