#!/usr/bin/env python3
"""Reads the minutes of 100,000 entries by rows, while another change has a repair for each entry.

Usage: slow/known_values.py PROGRAM [PORT]
"""
from concurrent.futures import ProcessPoolExecutor
from functools import partial

from harness import ITEMS, WRITERS, Client, log_in, run

VALUES, OPEN_CHANGES = 1000, 100
TO_INTEGER = {"op": "change_type", "field": "minutes", "to": "integer"}
REMOVE_BODY = {"op": "remove", "field": "body"}


def write_and_repair(token, change, writer):
    client = Client(token)
    for number in range(writer, ITEMS, WRITERS):
        fields = {"minutes": f"{number % VALUES + 1} min", "body": f"{number} " + "word " * 400}
        item = client.new_entry(fields)
        repair = {"revision": 1, "item": item, "item_revision": 1, "step": 0, "saw": fields["minutes"], "value": 0}
        client.call("POST", f"{change}/repairs", repair)


def all_groups(admin, change):
    path = f"{change}/values?type=article&step=0&limit=200"
    page = admin.timed("a page of groups", "GET", path)
    groups = page["groups"]
    while page["next"]:
        page = admin.call("GET", f"{path}&from={page['next']}")
        groups += page["groups"]
    return groups


def exercise():
    token = log_in()
    admin = Client(token)
    admin.publish_model(["minutes", "body"])
    repaired = admin.draft_change([TO_INTEGER])
    with ProcessPoolExecutor(WRITERS) as pool:
        list(pool.map(partial(write_and_repair, token, repaired), range(WRITERS)))

    admin = Client(token)  # The first connection may have been closed as idle.
    change = admin.draft_change([TO_INTEGER])
    groups = all_groups(admin, change)
    assert sorted(group["value"] for group in groups) == sorted(f"{n + 1} min" for n in range(VALUES))
    assert all(group["count"] == ITEMS // VALUES for group in groups)

    idle = [admin.draft_change([REMOVE_BODY]) for _ in range(OPEN_CHANGES - 2)]
    page = admin.timed("groups of values that all differ", "GET", f"{idle[0]}/values?type=article&step=0")
    assert [group["count"] for group in page["groups"]] == [1] * 50

    # The unused rows come first, and bring the request close to its limit of 64 KiB.
    rows = [{"from": f"{n} mix", "to": 0} for n in range(VALUES)]
    rows += [{"from": f"{n + 1} min", "to": n + 1} for n in range(VALUES)]
    with_rows = {"revision": 1, "steps": {"article": [TO_INTEGER | {"values": rows}]}}
    admin.timed("new options, with a repair for each entry", "PUT", repaired, with_rows)
    assert admin.call("GET", f"{repaired}/trial")["losses"] == 0

    admin.call("PUT", change, with_rows)
    trial = admin.timed("trial", "GET", f"{change}/trial")
    assert trial["losses"] == ITEMS and trial["repairs_needed"] == 0
    approval = {"revision": 2, "accept_losses": trial["losses_fingerprint"]}
    admin.timed("publication, which ends each repair", "POST", f"{change}/publish", approval)
    assert admin.call("GET", repaired)["repairs_revision"] == 2 * ITEMS

    page = admin.timed("200 entries in version 1", "GET", "/entries/article?model_version=1&limit=200")
    assert len(page["entries"]) == 200
    for entry in page["entries"]:
        number = int(entry["fields"]["body"].split()[0])
        assert entry["fields"]["minutes"] == str(number % VALUES + 1) and entry["revision"] == 1


if __name__ == "__main__":
    run(exercise)
