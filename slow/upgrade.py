#!/usr/bin/env python3
"""Opens data from the last program that trimmed " and ", and to which a default wasn't an option.

It builds that program from this repository's history, unless OLD_PROGRAM names a build of it.

Usage: slow/upgrade.py PROGRAM [PORT]
"""
import os
import subprocess
import tempfile

from harness import PROGRAM, Client, log_in, serving

OLD_COMMIT = "f90e5c0"
BYLINE, NAMES = "Sandra Holland and Bob Ray", ["Sandra Holland", "Bob Ray"]
SPLIT = {"op": "split", "field": "name", "separator": " ", "first": "given", "second": "name"}


def required(field, default=None):
    return {"op": "make_required", "field": field, "default": default}


def build_old(folder):
    top = os.path.dirname(os.path.dirname(os.path.abspath(__file__)))
    archive = subprocess.run(["git", "archive", OLD_COMMIT], cwd=top, check=True, stdout=subprocess.PIPE).stdout
    subprocess.run(["tar", "x"], cwd=folder, check=True, input=archive)
    subprocess.run(["stet", "build"], cwd=folder, check=True)
    return os.path.join(folder, "tmp", "main")


def repair(admin, change, item, step, saw, value):
    revisions = {"revision": 1, "item_revision": admin.call("GET", item)["revision"]}
    admin.call("POST", f"{change}/repairs", revisions | {"item": item, "step": step, "saw": saw, "value": value})


def resend(admin, change, steps):
    admin.call("PUT", change, {"revision": admin.call("GET", change)["revision"], "steps": {"article": steps}})


def write_old_data(admin):
    admin.publish_model(["title", "by", "name"])
    entries = [admin.new_entry({"by": BYLINE}) for _ in range(2)]

    change = admin.draft_change([{"op": "change_type", "field": "by", "to": "text_list", "separator": " and "}])
    repair(admin, change, entries[0], 0, BYLINE, NAMES)
    losses = admin.call("GET", f"{change}/trial")["losses_fingerprint"]
    admin.call("POST", f"{change}/publish", {"revision": 1, "accept_losses": losses})
    admin.call("GET", f"{entries[0]}?model_version=1", None, 409)

    # The second change's repair is already hidden by a default. The third's follows an equal step.
    titled, hidden = admin.draft_change([required("title")]), admin.draft_change([required("title")])
    for change in [titled, hidden]:
        repair(admin, change, entries[0], 0, None, "A")
    resend(admin, hidden, [required("title", "Untitled")])
    named = admin.draft_change([required("name", "Staff"), SPLIT, required("name")])
    repair(admin, named, entries[0], 2, None, "Lee")
    return entries, titled, hidden, named


def check(admin, entries, titled, hidden, named):
    def previews(change, field):
        return [admin.call("GET", f"{change}/preview?item={entry}")["fields"].get(field) for entry in entries]

    assert admin.call("GET", f"{entries[0]}?model_version=1")["fields"] == {"by": BYLINE}
    assert admin.call("GET", entries[1])["fields"] == {"by": ["S", "ra Holl", "Bob Ray"]}
    resend(admin, titled, [required("title", "Untitled")])
    assert previews(titled, "title") == previews(hidden, "title") == ["A", "Untitled"]

    assert previews(named, "name") == ["Lee", None]
    resend(admin, named, [required("name", "Desk"), SPLIT, required("name", "Doe")])
    assert previews(named, "name") == ["Lee", "Doe"]


if __name__ == "__main__":
    with tempfile.TemporaryDirectory() as source, tempfile.TemporaryDirectory() as folder:
        with serving(os.environ.get("OLD_PROGRAM") or build_old(source), folder):
            written = write_old_data(Client(log_in()))
        with serving(PROGRAM, folder):
            check(Client(log_in()), *written)
    print("the old data opened, with its pending repairs")
