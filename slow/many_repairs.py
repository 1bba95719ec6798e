#!/usr/bin/env python3
"""Gives a step a default while 99,999 entries have a repair, and the other has 995 in another change.

Usage: slow/many_repairs.py PROGRAM [PORT]
"""
from concurrent.futures import ProcessPoolExecutor

from harness import ITEMS, WRITERS, Client, log_in, run

NAMES = [f"f{number}" for number in range(199)]
REQUIRE_BY = {"op": "make_required", "field": "by"}


def write_and_repair(token, change, count):
    client = Client(token)
    for _ in range(count):
        item = client.new_entry({"f0": "word " * 400})
        repair = {"revision": 1, "item": item, "item_revision": 1, "step": 0, "value": "Ann Lee"}
        client.call("POST", f"{change}/repairs", repair)


def pile_up(admin, item):
    """Repairs 199 fields for each of five sets of steps, and then replaces one of the first repairs."""
    values = {"integer": 1, "boolean": True, "date": "2027-03-01", "text_list": ["a"], "text": "a"}
    change = admin.draft_change([REQUIRE_BY])
    for revision, kind in enumerate([*values, "integer"], start=2):
        rows = [{"from": "x", "to": None}]
        steps = [{"op": "change_type", "field": name, "to": kind, "values": rows} for name in NAMES]
        admin.call("PUT", change, {"revision": revision - 1, "steps": {"article": steps}})
        repair = {"revision": revision, "item": item, "item_revision": 1, "saw": "x", "value": values[kind]}
        if revision - 2 < len(values):
            for step in range(len(NAMES)):
                admin.call("POST", f"{change}/repairs", repair | {"step": step})

    repair |= {"step": 0, "value": 2, "repairs_revision": len(values) * len(NAMES)}
    preview = admin.timed("replacing one of an item's 995 repairs", "POST", f"{change}/repairs", repair)
    assert preview["fields"] == {name: 1 for name in NAMES} | {"f0": 2}


def exercise():
    token = log_in()
    admin = Client(token)
    admin.publish_model(["by", *NAMES])
    unrepaired = admin.new_entry({name: "x" for name in NAMES})
    pile_up(admin, unrepaired)

    change = admin.draft_change([REQUIRE_BY])
    counts = [len(range(writer, ITEMS - 1, WRITERS)) for writer in range(WRITERS)]
    with ProcessPoolExecutor(WRITERS) as pool:
        list(pool.map(write_and_repair, [token] * WRITERS, [change] * WRITERS, counts))

    admin = Client(token)  # The first connection may have been closed as idle.
    with_default = {"revision": 1, "steps": {"article": [REQUIRE_BY | {"default": "Staff"}]}}
    admin.timed("a default, with a repair for each entry", "PUT", change, with_default)
    trial = admin.timed("trial", "GET", f"{change}/trial")
    assert trial["entries_tried"] == ITEMS and trial["repairs_needed"] == 0
    admin.timed("publication", "POST", f"{change}/publish", {"revision": 2})

    page = admin.call("GET", "/entries/article?limit=200")
    assert [entry["fields"]["by"] for entry in page["entries"]] == ["Staff"] + ["Ann Lee"] * 199


if __name__ == "__main__":
    run(exercise)
