#!/usr/bin/env python3
"""Abandons a change that has a repair for each of 100,000 drafts, which have 200 fields.

Usage: slow/abandon.py PROGRAM [PORT]
"""
from concurrent.futures import ProcessPoolExecutor

from harness import ITEMS, WRITERS, Client, log_in, run

FIELDS = {f"f{number}": "a few" for number in range(200)}


def write_and_repair(token, change):
    client = Client(token)
    for _ in range(ITEMS // WRITERS):
        item = client.new_draft(FIELDS)
        repair = {"revision": 1, "item": item, "item_revision": 1, "step": 0, "saw": "a few", "value": 3}
        client.call("POST", f"{change}/repairs", repair)


def exercise():
    token = log_in()
    admin = Client(token)
    admin.publish_model(FIELDS)
    change = admin.draft_change([{"op": "change_type", "field": "f0", "to": "integer"}])
    with ProcessPoolExecutor(WRITERS) as pool:
        list(pool.map(write_and_repair, [token] * WRITERS, [change] * WRITERS))

    admin = Client(token)  # The first connection may have been closed as idle.
    [listed] = admin.timed("listing the changes", "GET", "/changes")["changes"]
    assert listed["repairs_revision"] == ITEMS
    admin.timed("abandoning the change", "DELETE", f"{change}?revision=1&repairs_revision={ITEMS}", None, 204)
    admin.call("GET", change, None, 404)


if __name__ == "__main__":
    run(exercise)
