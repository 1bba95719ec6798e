# Content Model Changes

An HTTP service for structured content, whose model is itself drafted, tried against real material
and published along with its conversions.

An administrator drafts a **change**, which is a list of steps such as rename and split. Its
**trial** converts every live entry and draft without saving, and lists what needs repair and what
would be lost. **Publishing** it switches the model and the content in one transaction. Older apps
go on reading the shape that they know, wherever the steps can be undone.

## Running it

    stet build
    ADMIN_NAME=root ADMIN_PASSWORD='a long passphrase' tmp/main

It listens on `HOST`:`PORT` (127.0.0.1:8080) and keeps its data in `DATA` (data/). The administrator
is added the first time that their name is set.

## A tour
This needs curl and Python.

```sh
get() { python3 -c "import json, sys; print(json.load(sys.stdin)['$1'])"; }
TOKEN=$(curl -s 127.0.0.1:8080/login --json '{"name":"root","password":"a long passphrase"}' | get token)
api() { curl -s -w '\n' "127.0.0.1:8080$1" -H "Authorization: Bearer $TOKEN" ${2:+--json} ${2:+"$2"}; }

# The first change creates a type.
C=$(api /changes '{"steps":{"author":[{"op":"add","field":"name","kind":"text"},
  {"op":"add","field":"born","kind":"text"}, {"op":"add","field":"fax","kind":"text"}]}}' | get id)
api /changes/$C/publish '{"revision":1}'

# Write an entry, and publish it.
D=$(api /drafts '{"content_type":"author","model_version":1,
  "fields":{"name":"Ann Lee","born":"about 1970","fax":"555"}}' | get id)
E=/entries/author/$(api /drafts/$D/publish '{"revision":1}' | get id)

# Outgrow the model. The trial finds that "about 1970" needs repair.
C=$(api /changes '{"steps":{"author":[{"op":"change_type","field":"born","to":"integer"},
  {"op":"split","field":"name","separator":" ","first":"given","second":"family"}]}}' | get id)
api /changes/$C/trial
api /changes/$C/repairs '{"revision":1,"item":"'$E'","step":0,"saw":"about 1970","value":1970}'
api /changes/$C/publish '{"revision":1}'
api $E                    # born 1970, given "Ann", family "Lee"
api "$E?model_version=1"  # born "1970", name "Ann Lee"

# A loss is refused until it's accepted.
C=$(api /changes '{"steps":{"author":[{"op":"remove","field":"fax"}]}}' | get id)
api /changes/$C/publish '{"revision":1}'  # losses_not_accepted
LOSSES=$(api /changes/$C/trial | get losses_fingerprint)
api /changes/$C/publish '{"revision":1,"accept_losses":"'$LOSSES'"}'
```

## Steps
A field's kind is `text`, `integer`, `boolean`, `date` ("2027-03-01") or `text_list`. Each step has
an `op` and a `field`.

| `op` | Also takes | What it does to a value | For an older app |
|-|-|-|-|
| `add` | `kind` | Nothing. The field is optional, and an unknown type is created | It's left out |
| `rename` | `to` | Moves it | It's moved back |
| `split` | `separator`, `first`, `second` | Cuts it at the first separator. Unless that leaves text on both sides, `first` gets it all | The parts are joined |
| `change_type` | `to` | Converts it. That's a loss if it doesn't convert back ("07" to 7), and needs repair if it can't be done | It's converted back, if that's exact |
| `make_required` | `default`, if you like | A live entry with no value gets the default, or needs repair. Drafts are left alone | No change |
| `make_optional` | | Nothing | An entry with no value is unavailable |
| `remove` | | Loses it | 410, if the app's version had the field |

## Routes
Bodies are JSON, and `?` marks what may be left out. An error has a code in `error`, a `message`,
and often a `field`. A list takes `?limit=` and `?from=`, which is the last page's `next`. A
`revision` is the one that you last read, and gets 409 if there's a newer one.

| Anyone | |
|-|-|
| `GET /model`, `/entries/:type`, `/entries/:type/:id` | Each takes `?model_version=`. An entry that doesn't fit that version gets 409, or in a list has its id under `unavailable` |
| `POST /login` `{name, password}` | Returns a bearer `token` |
| `GET /healthz` | |

| Editors and administrators | |
|-|-|
| `POST /drafts` `{content_type, model_version, fields}` | Starts a new entry |
| `POST /entries/:type/:id/drafts` | Starts a draft from a live entry |
| `GET /drafts?author=`, `/drafts/:id` | A draft shows its `missing` fields, and its values that were `set_aside` |
| `PUT /drafts/:id` `{revision, model_version, fields, clear_set_aside?}` | Replaces the fields. Only for its author |
| `POST /drafts/:id/publish` `{revision, replaces_revision?}` | Only for its author. If the entry has changed meanwhile, name its new revision |
| `DELETE /drafts/:id` | For its author or an administrator |
| `DELETE /entries/:type/:id?revision=` | Withdraws an entry |
| `GET /changes`, `/changes/:id` | The open changes, and the model that one leads to |
| `GET /changes/:id/trial?only=` | Counts, and a list of items with their findings. `only` is `needs_repair` or `loss` |
| `GET /changes/:id/preview?item=` | One item as it would be, and its `repairs_revision`. `item` is its path, as in the trial |
| `POST /changes/:id/repairs` `{revision, item, step, saw?, value, repairs_revision?}` | Answers the finding with that `step`, whose value is `saw`. A null `value` gives it up, which is a loss. To take the place of an earlier repair, send `repairs_revision` |
| `DELETE /changes/:id/repairs?item=&repairs_revision=` | Withdraws an item's repairs |
| `GET /members`, `POST /logout`, `POST /password` `{old_password, password}` | |

| Administrators | |
|-|-|
| `POST /changes` `{steps}` | `steps` has a list for each type that changes |
| `PUT /changes/:id` `{revision, steps}`, `DELETE /changes/:id` | |
| `POST /changes/:id/publish` `{revision, accept_losses?}` | `accept_losses` is the trial's `losses_fingerprint`, and accepts exactly the losses that it listed |
| `POST /members` `{name, password}`, `DELETE /members/:id` | Adds or disables an editor |

## Limits
There can be 100,000 entries and drafts together, 200 types, 200 fields in a type, 100 open changes,
and 500 steps for a type in one change. A draft is sent in up to 1 MiB, and a change in 64 KiB.

Content is kept in memory as well as on disk. Other writes wait for a publication, which has a
minute of CPU time. With 100,000 items of 2 KB, one took 4 s (15 s with 500 steps), and the server
peaked at 0.9 GB. `slow/full_size.py tmp/main` measures that.

## How sure it is
**Proved,** for every input:
- Converting a live entry that satisfies the old shape gives one that satisfies the new shape, or
  else reports that it needs repair. A converted draft has only the new shape's fields and kinds.
- A step that reports no trouble leaves enough to work out the value that it was given, and no step
  touches another field's value. A conversion with no findings and no repairs had only such steps.
  That an older app gets the original back exactly is only tested, on generated lists of steps.
- A step on a field that a draft has left empty changes nothing in that draft. A converted draft
  keeps its author, and has each value from its findings set aside. Saving it is only tested.
- A publication converts nothing while its trial counts a needed repair, or counts a loss without
  the fingerprint having been sent. That the trial visits every item, and that the fingerprint
  changes when a loss does, are only tested.

**Checked at run time:**
- Before any write is saved: every entry and draft fits the published model, a conversion adds and
  removes no entry or draft, only its author writes a draft or gives it values in a repair, only an
  administrator changes the model, and published versions are never altered.
- On every read: an entry in an older shape satisfies that shape.

**Only tested:** which values each kind accepts and what they convert to, that good values aren't
listed as trouble, that a repair replaces
only the value that its editor saw, that a publication is all or nothing through crashes and power
failures, that racing edits are refused and not lost, and who may call each route.
