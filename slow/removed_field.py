#!/usr/bin/env python3
"""Removes an optional field from 100,000 entries, and reads them all as an older app.

Usage: slow/removed_field.py PROGRAM [PORT]
"""
import time
from concurrent.futures import ProcessPoolExecutor
from functools import partial

from harness import ITEMS, WRITERS, Client, log_in, run, try_and_publish


def write_entries(token, writer):
    client = Client(token)
    for number in range(writer, ITEMS, WRITERS):
        client.new_entry({"name": f"No. {number}", "fax": f"555 {number}"})


def read_version_1(label):
    """Returns each entry's fields, by its id."""
    app, path = Client(), "/entries/article?model_version=1&limit=200"
    began, entries, start = time.monotonic(), [], ""
    while start is not None:
        page = app.call("GET", f"{path}&from={start}")
        assert page["unavailable"] == []
        entries += page["entries"]
        start = page["next"]

    print(f"every page of version 1, {label}: {time.monotonic() - began:.2f} s", flush=True)
    assert len(entries) == ITEMS
    return {entry["id"]: entry["fields"] for entry in entries}


def exercise():
    token = log_in()
    Client(token).publish_model(["name", "fax"], [{"op": "make_required", "field": "name"}])
    with ProcessPoolExecutor(WRITERS) as pool:
        list(pool.map(partial(write_entries, token), range(WRITERS)))

    before = read_version_1("before")
    assert {fields["name"] for fields in before.values()} == {f"No. {number}" for number in range(ITEMS)}

    try_and_publish(Client(token), "the removal", [{"op": "remove", "field": "fax"}], losses=ITEMS)
    assert read_version_1("after") == {id: {"name": fields["name"]} for id, fields in before.items()}


if __name__ == "__main__":
    run(exercise)
