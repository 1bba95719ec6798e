#!/usr/bin/env python3
"""Fills the server to its limit of 100,000 items, and times a trial and a publication.

Usage: slow/full_size.py PROGRAM [PORT]
"""
import http.client
import json
import os
import subprocess
import sys
import tempfile
import time
from concurrent.futures import ProcessPoolExecutor
from contextlib import contextmanager

PROGRAM = os.path.abspath(sys.argv[1])
PORT = int(sys.argv[2]) if len(sys.argv) > 2 else 8097
ITEMS, WRITERS = 100_000, 40


class Client:
    def __init__(self, token=None):
        self.connection = http.client.HTTPConnection("127.0.0.1", PORT, timeout=200)
        self.headers = {"content-type": "application/json"}
        if token:
            self.headers["authorization"] = f"Bearer {token}"

    def call(self, method, path, body=None, status=200):
        self.connection.request(method, path, body and json.dumps(body), self.headers)
        response = self.connection.getresponse()
        reply = response.read()
        assert response.status == status, (method, path, response.status, reply[:300])
        return json.loads(reply or "null")

    def timed(self, label, *request):
        began = time.monotonic()
        reply = self.call(*request)
        print(f"{label}: {time.monotonic() - began:.2f} s", flush=True)
        return reply

    def draft_change(self, steps):
        return "/changes/" + self.call("POST", "/changes", {"steps": {"article": steps}}, 201)["id"]


def article(number):
    fields = {"title": f"No. {number}", "byline": "Ann Lee", "minutes": str(number), "note": "x"}
    fields["body"] = "word " * 400
    return {"content_type": "article", "model_version": 1, "fields": fields}


def write_articles(token):
    """Publishes nine articles in ten, and leaves the rest as drafts."""
    client = Client(token)
    for number in range(ITEMS // WRITERS):
        draft = client.call("POST", "/drafts", article(number), 201)
        if number % 10:
            client.call("POST", f"/drafts/{draft['id']}/publish", {"revision": 1})


def publish(admin, label, steps, losses):
    change = admin.draft_change(steps)
    trial = admin.timed(f"trial of {label}", "GET", f"{change}/trial?limit=200")
    assert trial["entries_tried"] + trial["drafts_tried"] == ITEMS and trial["losses"] == losses
    approval = {"revision": 1, "accept_losses": trial.get("losses_fingerprint")}
    admin.timed(f"publication of {label}", "POST", f"{change}/publish", approval)


def log_in():
    return Client().call("POST", "/login", {"name": "root", "password": "root passphrase"})["token"]


def exercise():
    token = log_in()
    admin = Client(token)
    change = admin.draft_change([{"op": "add", "field": name, "kind": "text"} for name in article(0)["fields"]])
    admin.call("POST", f"{change}/publish", {"revision": 1})
    with ProcessPoolExecutor(WRITERS) as pool:
        list(pool.map(write_articles, [token] * WRITERS))

    admin = Client(token)  # The first connection may have been closed as idle.
    assert admin.call("POST", "/drafts", article(0), 409)["error"] == "too_much_content"
    admin.timed("drafts of an author who has none", "GET", "/drafts?author=nobody")
    publish(admin, "3 steps", [
        {"op": "rename", "field": "title", "to": "headline"},
        {"op": "split", "field": "byline", "separator": " ", "first": "given", "second": "family"},
        {"op": "change_type", "field": "minutes", "to": "integer"},
    ], losses=0)
    publish(admin, "500 steps", [
        {"op": "change_type", "field": "minutes", "to": kind} for kind in ["text", "integer"] * 250
    ], losses=0)

    page = admin.timed("200 entries in version 1", "GET", "/entries/article?model_version=1&limit=200")
    assert len(page["entries"]) == 200
    for entry in page["entries"]:
        assert entry["fields"] == article(entry["fields"]["minutes"])["fields"]

    publish(admin, "a loss in every item", [{"op": "remove", "field": "body"}], losses=ITEMS)


@contextmanager
def serving(program, folder):
    settings = {"PORT": str(PORT), "ADMIN_NAME": "root", "ADMIN_PASSWORD": "root passphrase"}
    server = subprocess.Popen(
        [program], cwd=folder, env=os.environ | settings, stdout=subprocess.PIPE, stderr=subprocess.DEVNULL
    )
    try:
        server.stdout.readline()
        yield server
    finally:
        server.terminate()
        server.wait()


def run(scene):
    """Calls `scene` while a new server runs, and prints the server's peak memory."""
    with tempfile.TemporaryDirectory() as folder, serving(PROGRAM, folder) as server:
        scene()
        with open(f"/proc/{server.pid}/status") as status:
            print(next(line for line in status if line.startswith("VmHWM")), end="")


if __name__ == "__main__":
    run(exercise)
